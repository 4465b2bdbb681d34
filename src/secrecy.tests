// Neither side learns the other's swaps before the curtain rises.
import server/scenarios
import ./main { answers, printout, with_game }

test "the rival's swaps don't depend on yours" {
  seed = each(0..10)
  plain = session_after(to_first_curtain + ["ready"], seed)
  busy = session_after(
    to_first_curtain + ["swap a1 b1", "reset", "swap c1 e1", "swap a1 d1", "ready"],
    seed,
  )
  at = plain.record.find("Scene 2") else panic("the curtain rose")
  expect busy.record[at + 1] != plain.record[at + 1]
  expect busy.record[at + 2] == plain.record[at + 2]
}

// Every kind of command that leaves the curtain down, with every head's name, and some lines that
// aren't commands.
fn lines_behind_the_curtain(stage: Stage) -> List<Text> {
  topics: List<Text> = ["stage", "moves", "record", "hint", "notes", "rules", "help"]
  var lines = topics + ["", "dance", "wait", "b1 b2"]
  squares = stage.squares.filter_map(place => place.map(grid.name))
  heads = squares + props.Face.all.map(face => Text(face.name))
  for at, head in heads {
    lines += ["swap {head} {heads[(at + 1) % heads.size]}", "swap king {head}"]
  }

  lines + topics + ["reset", "stage", "quit"]
}

fn expect_same_replies(sealed: Session, resealed: Session) {
  var one = copy sealed, another = copy resealed
  expect one.screen(news: []) == another.screen(news: [])
  for line in lines_behind_the_curtain(sealed.play().stage) {
    expect one.respond(line) == another.respond(line)
  }

  expect one.record == another.record

  // Taking back the move that brought the curtain down gives nothing away either.
  one = copy sealed
  another = copy resealed
  expect one.respond("undo") == another.respond("undo") and one.state is :on_stage(_)
}

// Plays a whole play, and returns the scenes whose curtains were tried with two different seals.
fn check_secrecy(seed: Int, is_skilled: Bool) -> List<Int> {
  var scenes = List<Int>()
  _ = play_out(Player(seed, is_skilled), (edit player) => {
    :behind_curtain(sealed) = player.session.state else {
      if is_skilled { player.take_turn() } else { _ = player.type_anything() }
      return
    }

    resealed = Interval.begin(sealed.play, :normal, edit player.rng)
    if resealed.finish() != sealed.finish() { scenes.push(sealed.play.scene) }
    expect_same_replies(player.session, Session {
      ..player.session,
      level: :normal,
      rng: player.rng,
      state: :behind_curtain(resealed),
    })

    _ = player.session.respond("ready")
  })

  scenes
}

test "nothing that's printed behind any curtain depends on the rival's swaps" {
  set_time_limit(120s)
  for seed in 0..4 { expect check_secrecy(seed, is_skilled: false).size >= 2 }
  var scenes = Set<Int>()
  for seed in 0..6 { scenes.extend(check_secrecy(seed, is_skilled: true)) }
  expect scenes.size == 6
}

test "seeds that differ only in the rival's swaps print the same until ready" with scenarios {
  with_game(() => {
    // With every seed, the rival answers `wait` by sliding into the spotlight.
    input = "wait\nswap a1 c3\nswap king fool\nmoves\nrecord\nstage\nhint\nnotes\nreset\ndance\n"
    (one, another) = ("--seed {each(1..=3)}", "--seed 0")
    expect printout(one, input).conversation == printout(another, input).conversation
    expect answers(one, input, "ready\n") != answers(another, input, "ready\n")
  })
}
