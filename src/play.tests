import ./helpers { act, at, stage_of, wait_until }

test "turns alternate, and the curtain falls after two moves and then after every five" {
  opener = each(Side.all)
  var play = Play.new(Stage.opening(), opener), expected = opener
  for scene in 1..=7 {
    for _ in 0..(if scene == 1 { 2 } else { 5 }) {
      expect play.scene == scene and play.phase() == :turn(expected)
      play.make_move(:wait)
      expected = expected.other()
    }

    expect play.moves().is_empty() and not play.is_legal(:wait)
    if scene < 7 { play.raise_curtain([], []) }
  }

  expect play.phase() == :over(:draw)
}

test "a side can't move the other's puppets" {
  play = Play.new(Stage.opening(), :you)
  expect play.is_legal(:step(Step { body: 0, to: at("b3") }))
  expect not play.is_legal(:step(Step { body: 5, to: at("b3") }))
}

test "a troupe that's hemmed in can still wait" {
  stage = stage_of(
    "wolf@box king@a1 wolf@c1 king@b1 granny@box",
    "fool@a2 fool@b2 devil@c2 devil@d1 granny@e5",
  )
  expect Play.new(stage, :you).moves() == [:wait]
}

test "the spotlight earns applause only as the curtain falls" {
  var play = Play.new(Stage.opening(), :you)
  act(edit play, "c1c3")
  expect play.applause(:you) == 0
  act(edit play, "wait")
  expect play.applause(:you) == 1 and play.applause(:rival) == 0
}

test "the spotlight is on c3 for three scenes, and then on b3 and d3 for two each" {
  (square, scenes) = each(("c3", "1 2 3"), ("b3", "4 5"), ("d3", "6 7"))
  stage = stage_of(
    "wolf@a1 fool@{square} king@c1 granny@d1 devil@e1",
    "wolf@a5 fool@b5 king@c5 granny@d5 devil@e5",
  )
  var play = Play.new(stage, :you), applauded = List<Text>()
  for scene in 1..=7 {
    before = play.applause(:you)
    wait_until(edit play, 5 * scene - 3)
    if play.applause(:you) > before { applauded.push("{scene}") }
  }

  expect applauded.join(" ") == scenes
}

test "the side with more applause wins after the last scene" {
  side = each(Side.all)
  var play = Play.new(Stage.opening(), side)
  act(edit play, if side == :you { "c1c3" } else { "c5c3" })
  wait_until(edit play, 32)
  expect play.applause(side) == 3 and play.applause(side.other()) == 0
  expect play.phase() == :over(:more_applause(side))
}

test "a capture earns two, and the third ends the play at once" {
  stage = stage_of(
    "wolf@a1 fool@b1 king@c1 granny@d1 devil@e1",
    "wolf@c4 fool@box king@c5 granny@a4 devil@e5",
  )
  var play = Play.new(stage, :you)
  act(edit play, "c1c4 wait")
  play.raise_curtain([], [])
  expect play.applause(:you) == 4 and play.phase() == :turn(:you)
  act(edit play, "c4a4")
  expect play.phase() == :over(:rout(:you))
}

test "a swap behind the curtain makes a capture, unless the other side guesses it" {
  var play = Play.new(Stage.opening(), :you)
  wait_until(edit play, 2)
  capture = Move.step(Step { body: 2, to: at("c5") })
  var unguessed = copy play, guessed = copy play
  unguessed.raise_curtain([Swap { a: 2, b: 1 }], [])                   // Your fool faces the king.
  guessed.raise_curtain([Swap { a: 2, b: 1 }], [Swap { a: 7, b: 5 }])  // It faces the wolf.
  expect unguessed.is_legal(capture) and not guessed.is_legal(capture)
}
