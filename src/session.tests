import ./audience
import ./grid
import ./helpers { random_stage, stage_of, wait_until }
import ./props

fn session_after(lines: [Text], seed: Int = 1) -> Session {
  var session = Session.new(:easy, :you, seed)
  for line in lines {
    if session.is_over() { break }  // As in main, nothing is read after the end.
    _ = session.respond(line)
  }

  session
}

const to_first_curtain: List<Text> = ["wait"]

const swaps_were_seen =
  "You've seen the rival's swaps since your last move, so it can't be taken back."

test "the rival answers a move, and opens if it's asked to" {
  session = session_after(["b1 b2"])
  expect session.record.size == 4 and session.record[1] == "  1. You:   FOOL walks b1-b2"
  expect session.record[2].starts_with("  2. Rival: ")
  expect Session.new(:easy, :rival, 1).record[1].starts_with("  1. Rival: ")
}

test "a line that's refused gets a reason and changes nothing" {
  (before, line, reason) = each(
    (List<Text>(), "dance", "That isn't a command. Type help for the list."),
    (List<Text>(), "b1 b3", "Your walker on b1 can't reach b3."),
    (List<Text>(), "swap a1 b1", "The curtain isn't down."),
    (List<Text>(), "ready", "The curtain isn't down."),
    (to_first_curtain, "b1 b2", "Nobody moves while the curtain is down."),
    (to_first_curtain, "wait", "Nobody moves while the curtain is down."),
    (to_first_curtain, "swap a1 a2", "Nobody is on a2."),
    (List<Text>(), "undo", "There's no move to take back."),
    (to_first_curtain + ["ready"], "undo", swaps_were_seen),
  )
  var session = session_after(before)
  expect session.respond(line) == [reason, session.prompt()]
  var untouched = session_after(before)
  expect session.state == untouched.state and session.record == untouched.record
  expect session.rng.next() == untouched.rng.next()
}

test "swaps build on each other, until they're reset" {
  var session = session_after(to_first_curtain + ["swap a1 c1"])
  expect session.respond("swap king devil")[0]
    == "Your heads: DEVIL a1, FOOL b1, WOLF c1, GRANNY d1, KING e1"
  expect session.respond("reset")[0] == "Your heads: WOLF a1, FOOL b1, KING c1, GRANNY d1, DEVIL e1"
}

test "the rival's swaps don't depend on yours" {
  seed = each(0..10)
  plain = session_after(to_first_curtain + ["ready"], seed)
  busy = session_after(
    to_first_curtain + ["swap a1 b1", "reset", "swap c1 e1", "swap a1 d1", "ready"],
    seed,
  )
  at = plain.record.find("Scene 2") else panic("the curtain rose")
  expect busy.record[at + 1] != plain.record[at + 1]
  expect busy.record[at + 2] == plain.record[at + 2]
}

test "each topic can be shown, and costs no turn" {
  (line, expected) = each(
    ("moves", "KING c1 slides to c2 c3 c4"),
    ("stage", "Your box: empty"),
    ("record", "Scene 1"),
    ("hint", "  +1: c1-c3"),
    ("notes", "No notes."),
    ("rules", "  king   beats wolf, granny"),
    ("help", "Behind the curtain"),
  )
  var session = session_after([])
  expect session.respond(line).has(expected)
  expect session.state == session_after([]).state
}

test "the stage behind the curtain has your new heads and the rival's old ones" {
  var session = session_after(to_first_curtain + ["swap a1 c1"], each(0..5))
  shown = session.respond("stage")
  expect shown.has("1 | KING   | FOOL   | WOLF   | GRANNY | DEVIL  |")
  var expected = session.play()
  expected.raise_curtain([stage.Swap { a: 0, b: 2 }], [])
  expect shown[1..20] == view.picture(expected)[..]
}

test "the curtain before scene 3 doesn't put the next scene's spotlight on b3" {
  var session = session_after(["wait", "ready", "wait", "wait", "wait"])
  shown = session.respond("stage").join("\n")
  expect shown.contains("It leads scene 3.") and shown.contains("* Spotlight: c3")
  expect not shown.contains("Next scene: b3")
}

// A line that's often legal, and often isn't.
fn random_line(edit rng: Rng) -> Text {
  from = grid.name(rng.below(grid.square_count))
  to = grid.name(rng.below(grid.square_count))
  match rng.below(40) {
    0 => "wait"
    1 => "ready"
    2..=9 => "swap {from} {props.Face.all[rng.below(5)].name}"
    else => "{from} {to}"
  }
}

// Every kind of command that leaves the curtain down, with every head's name, and some lines that
// aren't commands.
fn lines_behind_the_curtain(stage: Stage) -> List<Text> {
  topics: List<Text> = ["stage", "moves", "record", "hint", "notes", "rules", "help"]
  var lines = topics + ["", "dance", "wait", "b1 b2"]
  squares = stage.squares.filter_map(place => place.map(grid.name))
  heads = squares + props.Face.all.map(face => Text(face.name))
  for at, head in heads {
    lines += ["swap {head} {heads[(at + 1) % heads.size]}", "swap king {head}"]
  }

  lines + topics + ["reset", "stage", "quit"]
}

// Plays a whole play, and returns the scenes whose curtains were tried with two different seals.
fn check_secrecy(seed: Int, is_skilled: Bool) -> List<Int> {
  var session = Session.new(:easy, Side.all[seed % 2], seed), rng = random.new(seed)
  var scenes = List<Int>()
  while not session.is_over() {
    :behind_curtain(sealed) = session.state else {
      _ = if is_skilled {
        next_screen(edit session, edit rng, is_skilled)
      } else {
        session.respond(random_line(edit rng))
      }

      continue
    }

    resealed = Interval.begin(sealed.play, :normal, edit rng)
    if resealed.finish() != sealed.finish() { scenes.push(sealed.play.scene) }
    resealed_session = Session { ..session, level: :normal, rng, state: :behind_curtain(resealed) }
    var one = copy session, another = copy resealed_session
    expect one.screen(news: []) == another.screen(news: [])
    for line in lines_behind_the_curtain(sealed.play.stage) {
      expect one.respond(line) == another.respond(line)
    }

    expect one.record == another.record

    // Taking back the move that brought the curtain down gives nothing away either.
    one = copy session
    another = copy resealed_session
    expect one.respond("undo") == another.respond("undo") and one.state is :on_stage(_)
    _ = session.respond("ready")
  }

  scenes
}

test "nothing that's printed behind any curtain depends on the rival's swaps" {
  set_time_limit(120s)
  for seed in 0..4 { expect check_secrecy(seed, is_skilled: false).size >= 2 }
  var scenes = Set<Int>()
  for seed in 0..6 { scenes.extend(check_secrecy(seed, is_skilled: true)) }
  expect scenes.size == 6
}

test "whatever is typed, the play ends, and heads change only as the curtain rises" {
  seed = each(0..20)
  var session = Session.new(:easy, Side.all[seed % 2], seed), rng = random.new(seed)
  while not session.is_over() {
    before = session.play()
    line = random_line(edit rng)
    _ = session.respond(line)
    expect line == "ready" or session.play().stage.heads == before.stage.heads
    expect session.play().phase() != :turn(:rival)
  }

  expect session.record[session.record.size - 1].ends_with(view.score(session.play()))
}

// A line that's accepted and prints the stage. Behind the curtain, it comes after a few swaps.
// Random moves are soon routed, so it takes a skilled player to see the last scenes.
fn next_screen(edit session: Session, edit rng: Rng, is_skilled: Bool = false) -> List<Text> {
  :on_stage(play) = session.state else {
    if rng.below(2) == 0 { return session.respond("ready") }
    faces = rng.sample(props.Face.all, 2)
    _ = session.respond("swap {faces[0].name} {faces[1].name}")
    return session.respond("stage")
  }

  moves: List<Move> = if is_skilled { [search.best_move(play, 2, edit rng)] } else { play.moves() }
  some(:step(step)) = rng.choice(moves) else return session.respond("wait")
  from = play.stage.squares[step.body] else panic("it's on stage")
  session.respond("{grid.name(from)} {grid.name(step.to)}")
}

// The puppets that ought to be in a stage's picture, from a1 to e5.
fn puppets_on(stage: Stage) -> List<audience.Puppet> {
  List.filled_by(grid.square_count, square => square).filter_map(square => {
    body = try stage.squares.find(square)
    words = [stage.heads[body].face.name, props.gait(body).name].map(word => {
      if body < 5 { word.upper_ascii() } else { Text(word) }
    })

    audience.Puppet { face: words[0], gait: words[1], file: square % 5, rank: square / 5 }
  })
}

test "each screen has the play in progress, and the threats that its picture implies" {
  var your_threats = 0, rival_threats = 0, exposures = 0, last_scenes = 0
  for seed in 0..30 {
    var session = Session.new(:easy, Side.all[seed % 2], seed), rng = random.new(seed)
    var screen = session.screen(news: [])
    while not session.is_over() {
      match session.state {
        :on_stage(play) => {
          expect audience.puppets(screen) == puppets_on(play.stage)
          expect audience.listed(screen, "You threaten") == audience.captures(screen, yours: true)
          expect audience.listed(screen, "Rival threatens")
            == audience.captures(screen, yours: false)
          your_threats += audience.captures(screen, yours: true).size
          rival_threats += audience.captures(screen, yours: false).size
        }
        :behind_curtain(interval) => {
          expect audience.puppets(screen) == puppets_on(interval.preview().stage)
          expect audience.listed(screen, "In your reach") == audience.in_reach(screen, yours: true)
          expect audience.listed(screen, "In the rival's reach")
            == audience.in_reach(screen, yours: false)
          exposures += audience.in_reach(screen, yours: false).size
        }
      }

      screen = next_screen(edit session, edit rng, is_skilled: seed >= 20)
    }

    expect audience.puppets(screen) == puppets_on(session.play().stage)
    if session.play().scene == 7 { last_scenes += 1 }
  }

  // Plays in which nothing was ever in danger would show nothing.
  expect your_threats >= 20 and rival_threats >= 20 and exposures >= 20 and last_scenes >= 1
}

test "each spotlight that a screen names is the one that's judged as that scene ends" {
  var checked = Set<Int>()
  for seed in 0..20 {
    var session = Session.new(:easy, Side.all[seed % 2], seed), rng = random.new(seed)
    var screen = session.screen(news: []), promises = List<(Int, Text)>()
    while not session.is_over() {
      promises += audience.spotlights(screen)
      screen = next_screen(edit session, edit rng, is_skilled: true)
    }

    curtains = session.record.filter(line => line.contains("Curtain."))
    for (scene, square) in promises {
      curtain = curtains.get(scene - 1) else continue  // A rout ended the play before that.
      expect curtain.ends_with("the spotlight on {square}.")
      checked.add(scene)
    }
  }

  expect checked.size == 7
}

test "acting out the record gives the stage, at every point of a play" {
  seed = each(0..20)
  var session = Session.new(:easy, Side.all[seed % 2], seed), rng = random.new(seed)
  opening = puppets_on(Stage.opening())
  while not session.is_over() {
    expect session.respond("record") == session.record + [session.prompt()]
    _ = next_screen(edit session, edit rng, is_skilled: seed >= 10)
    expect audience.act_out(opening, session.record) == puppets_on(session.play().stage)
  }
}

test "at any curtain, each of your puppets can put on each head from your box" {
  var tried = 0
  for seed in 0..6 {
    var session = Session.new(:easy, Side.all[seed % 2], seed), rng = random.new(seed)
    while not session.is_over() {
      _ = next_screen(edit session, edit rng, is_skilled: true)
      :behind_curtain(interval) = session.state else continue
      seen = interval.preview().stage
      for boxed in seen.boxed(:you) {
        face = seen.heads[boxed].face.name.upper_ascii()
        for puppet in puppets_on(seen).filter(puppet => puppet.is_yours()) {
          var trial = copy session
          _ = trial.respond("swap {puppet.square()} {face}")
          expect audience.puppets(trial.respond("stage")).has(audience.Puppet { ..puppet, face })
          tried += 1
        }
      }
    }
  }

  expect tried >= 20
}

test "at every curtain, any two of your puppets can exchange heads" {
  var scenes = Set<Int>()
  for seed in 0..6 {
    var session = Session.new(:easy, Side.all[seed % 2], seed), rng = random.new(seed)
    while not session.is_over() {
      _ = next_screen(edit session, edit rng, is_skilled: true)
      :behind_curtain(interval) = session.state else continue
      yours = puppets_on(interval.preview().stage).filter(puppet => puppet.is_yours())
      for one in yours {
        for other in yours.filter(puppet => puppet != one) {
          var trial = copy session
          expect trial.respond("swap {one.square()} {other.square()}")[0]
            .starts_with("Your heads: ")
          shown = audience.puppets(trial.respond("stage"))
          expect shown.has(audience.Puppet { ..one, face: other.face })
          expect shown.has(audience.Puppet { ..other, face: one.face })
          scenes.add(interval.play.scene)
        }
      }
    }
  }

  expect scenes.size == 6
}

test "at every level and every move of a play, the rival takes a capture that wins" {
  (level, moves_made) = (each(Level.all), each(1..32))

  // The rival has two captures, and whatever head its walker on c4 wears, it beats one of your
  // puppets. You hold every spotlight, so even on the last move only a capture wins.
  stage = stage_of(
    "wolf@box fool@box king@c3 granny@b3 devil@d3",
    "wolf@a5 fool@c4 devil@c5 granny@d5 king@e5",
  )
  var play = Play.new(stage, if moves_made % 2 == 1 { :you } else { :rival })
  wait_until(edit play, moves_made - 1)
  if play.phase() is :curtain { play.raise_curtain([], []) }
  var session = Session { ..Session.new(level, :you, moves_made), state: :on_stage(play) }
  _ = session.respond("wait")
  if session.state is :behind_curtain(_) { _ = session.respond("ready") }
  expect session.play().phase() == :over(:rout(:rival))
  expect session.play().moves_made == moves_made + 1
}

test "the status line counts the scenes and moves, and says who leads the next scene" {
  (opener, statuses) = each(
    (
      Side.you,
      [
        "Scene 1 of 7, move 1 of 2.",
        "The rival has sealed its swaps. You lead scene 2.",
        "Scene 2 of 7, move 1 of 5.",
        "Scene 2 of 7, move 3 of 5.",
        "Scene 2 of 7, move 5 of 5.",
        "The rival has sealed its swaps. It leads scene 3.",
      ],
    ),
    (
      Side.rival,
      [
        "Scene 1 of 7, move 2 of 2.",
        "The rival has sealed its swaps. It leads scene 2.",
        "Scene 2 of 7, move 2 of 5.",
        "Scene 2 of 7, move 4 of 5.",
        "The rival has sealed its swaps. You lead scene 3.",
        "Scene 3 of 7, move 1 of 5.",
      ],
    ),
  )
  var session = Session.new(:easy, opener, 1)
  for status in statuses {
    play = session.play()
    expect session.respond("stage").has("{status} Applause: you 0, rival {play.applause(:rival)}.")
    _ = session.respond(if session.state is :on_stage(_) { "wait" } else { "ready" })
  }
}

test "the side that's said to lead a scene makes its first move" {
  seed = each(0..6)
  var session = Session.new(:easy, Side.all[seed % 2], seed), rng = random.new(seed)
  var promises = List<(Text, Text)>()
  while not session.is_over() {
    status =
      next_screen(edit session, edit rng).first_where(line => line.contains("sealed")) else continue
    [.., leader, _, _, scene] =
      status.cut_text(". Applause").0.words().list() else panic("it has words")
    promises.push(("Scene {scene}", if leader == "You" { "You:" } else { "Rival:" }))
  }

  expect promises.size >= 2
  for (heading, mover) in promises {
    at = session.record.find(heading) else panic("the curtain rose")
    expect session.record[at + 3].words().get(1) == mover
  }
}

// Each line of a scene's hint as it's printed, such as ("+1", ["b1-b2", "wait"]).
fn hinted(session: Session) -> List<(Text, List<Text>)> {
  lines = session.show(:hint)
  lines[1..lines.size - 1].map(line => {
    (outlook, some(moves)) = line.trim().cut_text(": ") else panic("a line names its outlook")
    (Text(outlook), moves.split_text(", ").map(move => Text(move)))
  })
}

fn worth(outlook: Str) -> Int {
  match outlook {
    "win" => 1000
    "draw" => 0
    "loss" => -1000
    else => outlook.to_int() else panic("not an outlook")
  }
}

// The worst that the scene can end for you, if you take any move of the hint's top line and the
// rival takes any move at all.
fn worst_ending(session: Session, play: Play) -> Int {
  endings = match play.phase() {
    :turn(:rival) => play.moves().map(move => worst_ending(session, play_after(play, move)))
    :turn(:you) => hinted(Session { ..session, state: :on_stage(play) })[0].1
      .map(name => { worst_ending(session, play_after_typing(play, name)) })
    :curtain => return play.applause(:you) - play.applause(:rival)
    :over(:draw) => return worth("draw")
    :over(:rout(winner) | :more_applause(winner)) =>
      return worth(if winner == :you { "win" } else { "loss" })
  }

  endings.min() else panic("there's always a move")
}

fn play_after_typing(play: Play, line: Str) -> Play {
  some(:step(from, to)) = command.parse(line) else return play_after(play, :wait)
  body = play.stage.occupant(from) else panic("nobody stands there")
  play_after(play, :step(Step { body, to }))
}

test "following the hint ends the scene as well as it promised, whatever the rival does" {
  var scenes = Set<Int>()
  for seed in 0..3 {
    var session = Session.new(:easy, Side.all[seed % 2], seed), rng = random.new(seed)
    while not session.is_over() {
      // Every line of play is tried, so this starts at most four moves from the curtain.
      if session.state is :on_stage(play) and play.moves_left_in_scene() <= 4 {
        for (outlook, moves) in hinted(session) {
          move = rng.choice(moves) else panic("a line has a move")
          expect worst_ending(session, play_after_typing(play, move)) == worth(outlook)
          scenes.add(play.scene)
        }
      }

      _ = next_screen(edit session, edit rng, is_skilled: true)
    }
  }

  expect scenes.size == 7
}

test "each hint has every legal move once and in order, and the notes agree with the hints" {
  seed = each(0..8)
  var session = Session.new(:easy, Side.all[seed % 2], seed), rng = random.new(seed)
  var notes: List<Text> = ["Notes on your moves:"]
  while not session.is_over() {
    :on_stage(play) = session.state else {
      _ = next_screen(edit session, edit rng)
      continue
    }

    hint = hinted(session)
    listed = hint.flat_map(((_, moves)) => moves)
    expect listed.size == play.moves().size
    expect play.moves().all(move => {
      listed.any(name => play_after_typing(play, name) == play_after(play, move))
    })

    for at in 1..hint.size { expect worth(hint[at - 1].0) > worth(hint[at].0) }
    for (_, moves) in hint {
      expect moves.map(name => (name == "wait", Text(name[..2]), Text(name[3..]))).is_sorted()
    }

    line = if rng.below(3) == 0 { rng.below(hint.size) } else { 0 }
    move = rng.choice(hint[line].1) else panic("a line has a move")
    known = session.record.size
    _ = session.respond(move)
    if line > 0 {
      number = session.record[known][..4]
      notes.push("{number} {move} ({hint[line].0}). Best ({hint[0].0}): {hint[0].1.join(", ")}")
    }
  }

  expect prompter.notes(session.turns()) == if notes.size > 1 { notes } else { ["No notes."] }
}

test "asking for hints and notes at every prompt changes nothing" {
  seed = each(0..4)
  var quiet = Session.new(:easy, Side.all[seed % 2], seed), rng = random.new(seed)
  var curious = copy quiet, same_rng = copy rng
  while not quiet.is_over() {
    for line in ["hint", "notes"] { expect curious.respond(line).last() == quiet.prompt() }
    expect next_screen(edit curious, edit same_rng) == next_screen(edit quiet, edit rng)
  }

  expect curious.record == quiet.record
}

// The news of taking back the first move in these lines of the record.
fn took_back(lines: [Text]) -> Text {
  words = lines[0].words().list()
  "Took back move {words[0].trim_suffix(".")}: {if words[2] == "wait" { words[2] } else { words[4] }}."
}

// `steady` never hears an undo. It's put back to a copy that was made before the move instead.
test "a play with undos goes on as if the moves that were taken back were never made" {
  var scenes = Set<Int>(), refusals = Set<Text>(), deepest = 0
  for seed in 0..40 {
    var fickle = Session.new(Level.all[seed / 36], Side.all[seed % 2], seed), rng = random.new(seed)
    var steady = copy fickle, since_curtain = List<Session>(), depth = 0
    while not steady.is_over() {
      if rng.below(3) > 0 {
        before = copy steady
        var same_rng = copy rng
        expect next_screen(edit fickle, edit same_rng, is_skilled: seed % 4 > 0)
          == next_screen(edit steady, edit rng, is_skilled: seed % 4 > 0)
        if before.state is :on_stage(_) {
          since_curtain.push(before)
        } else if steady.state is :on_stage(_) {
          since_curtain.clear()
        }

        depth = 0
      } else if since_curtain.pop() is some(before) {
        news = took_back(steady.record[before.record.size..])
        steady = before
        expect fickle.respond("undo") == steady.screen(news: [news])
        scenes.add(steady.play().scene)
        depth += 1
        deepest = max(deepest, depth)
      } else {
        has_moved = steady.record.any(line => line.contains(". You:"))
        reason = if has_moved { swaps_were_seen } else { "There's no move to take back." }
        expect fickle.respond("undo") == [Text(reason), steady.prompt()]
        refusals.add(reason)
      }

      expect fickle.state == steady.state and fickle.record == steady.record
      expect fickle.turns() == steady.turns()
    }
  }

  expect scenes.size == 7 and refusals.size == 2 and deepest == 3
}

test "however you undo, you're never behind a curtain that you've seen rise" {
  seed = each(0..8)
  var session = Session.new(:easy, Side.all[seed % 2], seed), rng = random.new(seed)
  var risen = Set<Int>()
  while not session.is_over() {
    curtain = if session.state is :behind_curtain(_) { session.play().scene } else { 0 }
    expect not risen.has(curtain)
    if rng.below(3) == 0 {
      _ = session.respond("undo")
    } else if next_screen(edit session, edit rng).any(line => line.contains("Rival's heads:")) {
      risen.add(curtain)
    }
  }

  expect not risen.is_empty()
}

// The squares and the faces of your puppets, as the picture shows them.
fn your_cast(session: Session) -> List<audience.Puppet> {
  audience.puppets(session.screen(news: [])).filter(puppet => puppet.is_yours())
}

// Each of your puppets may try on a few heads, from the box or from another puppet.
fn try_heads_on(edit session: Session, edit rng: Rng) {
  squares = your_cast(session).map(puppet => puppet.square())
  heads = squares + props.Face.all.map(face => Text(face.name))
  for _ in 0..rng.below(12) {
    _ = session.respond("swap {squares[rng.below(squares.size)]} {heads[rng.below(heads.size)]}")
  }
}

// Gives your puppets these faces, one after another.
fn dress_as(edit session: Session, cast: [audience.Puppet]) {
  for at, puppet in cast {
    undressed = your_cast(session)[at..]
    wearer = undressed.first_where(other => other.face == puppet.face).map(other => other.square())
    _ = session.respond("swap {puppet.square()} {wearer else puppet.face}")
  }

  expect your_cast(session)[..] == cast
}

// `again` makes the same moves as `first`, and gets the same faces by swaps of its own.
test "a play can be repeated, whichever swaps put the same faces on your puppets" {
  set_time_limit(120s)
  var reordered_boxes = 0, exchanged_twins = 0
  for seed in 0..400 {
    // Few plays from the opening fill your box, so most of these start where it's full already.
    stage = if seed < 10 { Stage.opening() } else { random_stage(seed) }
    if seed >= 10 and (stage.captures(:you) != 2 or stage.captures(:rival) > 2) { continue }
    level = if seed % 3 == 0 { Level.normal } else { Level.easy }
    var first = Session {
      ..Session.new(level, :you, seed),
      state: :on_stage(Play.new(stage, :you)),
    }

    var again = copy first, rng = random.new(seed)
    while not first.is_over() {
      if first.state is :on_stage(_) {
        var same_rng = copy rng
        _ = next_screen(edit first, edit rng, is_skilled: seed < 10)
        _ = next_screen(edit again, edit same_rng, is_skilled: seed < 10)
      } else {
        (one, other) = (first.play().stage.heads, again.play().stage.heads)
        if one[..].map(head => head.face) != other[..].map(head => head.face) {
          reordered_boxes += 1
        } else if one != other {
          exchanged_twins += 1
        }

        try_heads_on(edit first, edit rng)
        try_heads_on(edit again, edit rng)
        dress_as(edit again, your_cast(first))
        _ = first.respond("ready")
        _ = again.respond("ready")
      }

      expect again.record == first.record
    }

    if seed % 10 == 0 {
      expect prompter.notes(again.turns()) == prompter.notes(first.turns())
    }
  }

  // Those are the two things that the record leaves out, so the rival has to have met both.
  expect reordered_boxes >= 10 and exchanged_twins >= 10
}

// What's left of a screen in a terminal this high, where you type on the last row.
fn left_in_view(screen: [Text], rows: Int) -> List<Text> {
  copy screen.flat_map(line => view.wrap(line)).last_items(rows - 1)
}

test "at every prompt, 24 rows show the column letters, and 34 show the whole stage" {
  var tallest = 0
  for seed in 0..30 {
    var session = Session.new(:easy, Side.all[seed % 2], seed), rng = random.new(seed)
    var screen = session.screen(news: session.record[1..])
    while not session.is_over() {
      expect left_in_view(screen, 24).has("      a        b        c        d        e")
      expect audience.puppets(left_in_view(screen, 34)) == audience.puppets(screen)
      tallest = max(tallest, left_in_view(screen, 34).size)

      // Changing many heads makes for the longest news.
      if session.state is :behind_curtain(_) { try_heads_on(edit session, edit rng) }
      screen = next_screen(edit session, edit rng, is_skilled: seed >= 20)
    }
  }

  expect tallest >= 31
}
