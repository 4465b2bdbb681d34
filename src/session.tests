// Helpers that play a session, and then tests of how it takes any line. Each part of the session
// has its own tests, which share these helpers.
import ./audience
import ./props

const to_first_curtain: List<Text> = ["wait"]

const no_move = "There's no move to take back."

const swaps_were_seen =
  "You've seen the rival's swaps since your last move, so it can't be taken back."

fn session_after(lines: [Text], seed: Int = 1) -> Session {
  var session = Session.new(:easy, :you, seed)
  for line in lines {
    if session.is_over() { break }  // As in main, nothing is read after the end.
    _ = session.respond(line)
  }

  session
}

// A session that's picked up at this play, where it's your turn.
pub fn session_at(play: Play, level: Level = :easy, seed: Int = 1) -> Session {
  Session { ..Session.new(level, :you, seed), state: :on_stage(play) }
}

// For the tests of other modules, which can't see inside a session.
pub fn play_of(session: Session) -> Play { session.play() }

// Someone who plays at random, and the latest screen that they were shown. Random moves are soon
// routed, so it takes a skilled player to see the last scenes.
pub data Player { session: Session, screen: List<Text>, rng: Rng, is_skilled: Bool }

// The seed settles who opens, the rival's luck and the player's choices.
pub fn Player.new(seed: Int, is_skilled: Bool = false, level: Level = :easy) -> Player {
  Player.joining(Session.new(level, Side.all[seed % 2], seed), seed, is_skilled)
}

pub fn Player.joining(session: Session, seed: Int, is_skilled: Bool) -> Player {
  screen = session.screen(news: session.record[1..])
  Player { session, screen, rng: random.new(seed), is_skilled }
}

// Makes a move. Behind the curtain, it raises the curtain or else tries a swap and looks at it.
pub fn Player.take_turn(edit self) {
  if @session.state is :on_stage(_) {
    move = @choose_move()
    @screen = @session.respond(move)
  } else if @rng.below(2) == 0 {
    @screen = @session.respond("ready")
  } else {
    faces = @rng.sample(props.Face.all, 2)
    _ = @session.respond("swap {faces[0].name} {faces[1].name}")
    @screen = @session.respond("stage")
  }
}

// A legal move, as it's typed.
pub fn Player.choose_move(edit self) -> Text {
  play = @session.play()
  moves: List<Move> = if @is_skilled {
    [search.best_move(play, 2, edit @rng)]
  } else {
    play.moves()
  }

  some(:step(step)) = @rng.choice(moves) else return "wait"
  from = play.stage.squares[step.body] else panic("it's on stage")
  "{grid.name(from)} {grid.name(step.to)}"
}

// Types a line that's often legal, and often isn't, and returns that line.
fn Player.type_anything(edit self) -> Text {
  from = grid.name(@rng.below(grid.square_count))
  to = grid.name(@rng.below(grid.square_count))
  line: Text = match @rng.below(40) {
    0 => "wait"
    1 => "ready"
    2..=9 => "swap {from} {props.Face.all[@rng.below(5)].name}"
    else => "{from} {to}"
  }

  _ = @session.respond(line)
  line
}

// Has the player `act` at each prompt until the play is over, and returns them as they are then.
pub fn play_out(take player: Player, act: fn(edit Player)) -> Player {
  while not player.session.is_over() { act(edit player) }
  player
}

// The player as they were at each prompt of a play, and at its end.
data RandomPlay { prompts: List<Player>, end: Player }

fn random_play(seed: Int, is_skilled: Bool = false) -> RandomPlay {
  var prompts = List<Player>()
  end = play_out(Player(seed, is_skilled), (edit player) => {
    prompts.push(player)
    player.take_turn()
  })

  RandomPlay { prompts, end }
}

// The puppets that ought to be in a stage's picture, from a1 to e5.
fn puppets_on(stage: Stage) -> List<audience.Puppet> {
  List.filled_by(grid.square_count, square => square).filter_map(square => {
    body = try stage.squares.find(square)
    words = [stage.heads[body].face.name, props.gait(body).name].map(word => {
      if body < 5 { word.upper_ascii() } else { Text(word) }
    })

    audience.Puppet { face: words[0], gait: words[1], file: square % 5, rank: square / 5 }
  })
}

// The squares and the faces of your puppets, as the picture shows them.
pub fn your_cast(session: Session) -> List<audience.Puppet> {
  audience.puppets(session.screen(news: [])).filter(puppet => puppet.is_yours())
}

// Each of your puppets may try on a few heads, from the box or from another puppet.
pub fn try_heads_on(edit session: Session, edit rng: Rng) {
  squares = your_cast(session).map(puppet => puppet.square())
  heads = squares + props.Face.all.map(face => Text(face.name))
  for _ in 0..rng.below(12) {
    _ = session.respond("swap {squares[rng.below(squares.size)]} {heads[rng.below(heads.size)]}")
  }
}

test "a line that's refused gets a reason and changes nothing" {
  (before, line, reason) = each(
    (List<Text>(), "dance", "That isn't a command. Type help for the list."),
    (List<Text>(), "b1 b3", "Your walker on b1 can't reach b3."),
    (List<Text>(), "swap a1 b1", "The curtain isn't down."),
    (List<Text>(), "ready", "The curtain isn't down."),
    (to_first_curtain, "b1 b2", "Nobody moves while the curtain is down."),
    (to_first_curtain, "wait", "Nobody moves while the curtain is down."),
    (to_first_curtain, "swap a1 a2", "Nobody is on a2."),
    (List<Text>(), "undo", no_move),
    (to_first_curtain + ["ready"], "undo", swaps_were_seen),
  )
  var session = session_after(before)
  expect session.respond(line) == [reason, session.prompt()]
  var untouched = session_after(before)
  expect session.state == untouched.state and session.record == untouched.record
  expect session.rng.next() == untouched.rng.next()
}

test "each topic can be shown, and costs no turn" {
  (line, expected) = each(
    ("moves", "KING c1 slides to c2 c3 c4"),
    ("stage", "Your box: empty"),
    ("record", "Scene 1"),
    ("hint", "  +1: c1-c3"),
    ("notes", "No notes."),
    ("rules", "  king   beats wolf, granny"),
    ("help", "Behind the curtain"),
  )
  var session = session_after([])
  expect session.respond(line).has(expected)
  expect session.state == session_after([]).state
}

test "whatever is typed, the play ends, and heads change only as the curtain rises" {
  end = play_out(Player(each(0..20)), (edit player) => {
    before = player.session.play()
    line = player.type_anything()
    expect line == "ready" or player.session.play().stage.heads == before.stage.heads
    expect player.session.play().phase() != :turn(:rival)
  }).session

  expect end.record[end.record.size - 1].ends_with(view.score(end.play()))
}
