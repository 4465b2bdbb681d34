import ./audience
import ./helpers { crossroads, random_stage, wait_until }

test "the picture has every head and body, the spotlight and the circle" {
  expect picture(Play.new(crossroads(devil_on: "b2"), :you)) == [
    "  +--------+--------+--------+--------+--------+",
    "5 |        |        | granny |        |        |  king   beats wolf, granny",
    "  |        |        | walks  |        |        |  wolf   beats granny, fool",
    "  +--------+--------+--------+--------+--------+  granny beats fool, devil",
    "4 |        |        |        |        |        |  fool   beats king, devil",
    "  |        |        |        |        |        |  devil  beats king, wolf",
    "  +--------+--------+--------+--------+--------+",
    "3 |        | king   |*wolf  *|        |        |  YOURS are in capitals.",
    "  |        | slides |*hops  *|        |        |",
    "  +--------+--------+--------+--------+--------+  * Spotlight: c3",
    "2 | FOOL   | devil  |        |        |        |    In scene 2: c3",
    "  | WALKS  | hops   |        |        |        |",
    "  +--------+--------+--------+--------+--------+",
    "1 | WOLF   |        | KING   |        |        |",
    "  | HOPS   |        | SLIDES |        |        |",
    "  +--------+--------+--------+--------+--------+",
    "      a        b        c        d        e",
    "Rival's box: heads granny, devil; bodies walker, hopper",
    "Your box: heads FOOL; bodies walker",
  ]
}

test "each scene's picture marks its spotlight, and names it and the next one" {
  scene = each(1..=7)
  squares: List<Text> = ["c3", "c3", "c3", "b3", "b3", "d3", "d3"]
  var play = Play.new(Stage.opening(), :you)
  wait_until(edit play, 5 * scene - 3)
  [heads, bodies, border_below, next_heads, ..] =
    audience.from_rank(picture(play), 3) else panic("rank 2 comes below")
  file = "abcde".find(squares[scene - 1][0]) else panic("it's a file")
  expect heads.find('*') == audience.cell_start(file) and bodies.find('*') == heads.find('*')
  expect border_below.ends_with("* Spotlight: {squares[scene - 1]}")
  expect next_heads.cut_text("In scene {scene + 1}: ").1.map(name => Text(name))
    == squares.get(scene)
}

test "threats are listed for both sides" {
  expect threats(crossroads(devil_on: "b2")) == [
    "You threaten: FOOL a2 > king b3, FOOL a2 > devil b2, KING c1 > wolf c3",
    "Rival threatens: wolf c3 > FOOL a2",
  ]
  expect threats(Stage.opening()) == ["You threaten: nothing", "Rival threatens: nothing"]
}

test "your moves are listed by puppet, with the captures marked" {
  expect your_moves(crossroads(devil_on: "b2"))
    == ["WOLF a1 hops to c2", "FOOL a2 walks to b1 xb2 a3 xb3", "KING c1 slides to b1 d1 e1 c2 xc3"]
}

test "behind the curtain, every puppet in reach is listed, whatever its head" {
  expect exposure(Stage.opening())
    == ["In your reach: KING c1 > king c5", "In the rival's reach: king c5 > KING c1"]
}

test "a long list is broken between its items" {
  expect wrap("") == [""] and wrap("a, b") == ["a, b"]
  expect wrap("  Heads: {List.filled(5, "a5 wolf to granny").join(", ")}") == [
    "  Heads: a5 wolf to granny, a5 wolf to granny, a5 wolf to granny,",
    "      a5 wolf to granny, a5 wolf to granny",
  ]
}

test "any stage's dangers fit in 80 columns, and breaking them loses none" {
  var broken = 0
  for seed in 0..200 {
    stage = random_stage(seed)
    for line in threats(stage) + exposure(stage) + [your_heads(stage)] {
      pieces = wrap(line)
      expect pieces.all(piece => piece.size <= 80)
      expect pieces.map(piece => Text(piece.trim_start())).join(" ") == line
      if pieces.size > 1 { broken += 1 }
    }
  }

  expect broken >= 20
}

test "each box lists the heads and the bodies that its side has captured" {
  nouns: List<Text> = ["hopper", "walker", "slider", "walker", "hopper"]
  for seed in 0..100 {
    stage = random_stage(seed)
    [.., rivals, yours] = picture(Play.new(stage, :you)) else panic("the boxes come last")
    for (title, first, line) in [("Rival's box", 0, rivals), ("Your box", 5, yours)] {
      bodies = List.filled_by(5, at => first + at).filter(body => stage.squares[body] is none)
      faces = bodies.map(body => stage.heads[body].face.name).join(", ")
      heads = if first == 5 { faces.upper_ascii() } else { faces }
      contents = "heads {heads}; bodies {bodies.map(body => nouns[body % 5]).join(", ")}"
      expect line == "{title}: {if bodies.is_empty() { "empty" } else { contents }}"
    }
  }
}

test "any stage's picture shows ten heads and ten bodies, and each puppet on its square" {
  for seed in 0..100 {
    stage = random_stage(seed)
    lines = picture(Play.new(stage, :you))
    rows = audience.above_boxes(lines)
    boxes = lines[rows.size..]
    drawn = (rows.map(row => audience.without_reminder(row)) + boxes).join("\n").lower_ascii()
    expect Face.all.all(face => drawn.count(face.name) == 2)
    expect ["walk", "hop", "slide"].map(word => drawn.count(word)) == [4, 4, 2]
    shown = audience.puppets(lines)
    for body, place in stage.squares {
      square = place else continue
      face = stage.heads[body].face.name
      puppet =
        shown.first_where(puppet => puppet.square() == grid.name(square)) else panic("it's drawn")
      expect puppet.face == if body < 5 { face.upper_ascii() } else { Text(face) }
    }
  }
}
