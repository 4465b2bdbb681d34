// Cases of `hint` and `notes` in the whole program, and then random plays with them.
import server/scenarios { run_command }
import ./command
import ./main { answers, final_notes, move_prompt, swaps_prompt, with_game }
import ./session { Player, Session, play_of, play_out, session_at }
import ./stage { Step }

// With seed 80, you can then be sure of a win.
const to_scene_four = "c1 c3\nready\nc3 c5\nd1 c2\nb1 b2\nready\nb2 a3\na3 b4\nready\n"

// This is for the easy rival, when it opens with seed 69.
const to_last_scene = "d1 d2\nready\nd2 e2\nc1 c3\nswap a1 e1\nswap e1 e2\nready\n"
  + "c3 a3\na3 a5\nb1 c1\nready\nc1 b1\na5 b5\nready\nb5 b4\nb1 c2\nc2 b1\nready\n"
  + "e2 d1\nb1 c2\nready\n"

// The normal rival then holds both fools, when it opens with seed 87.
const to_lost_fool = "d1 d2\nswap b1 c1\nswap e1 d2\nready\na1 c2\nd2 c3\n"

test "a hint lists every move under its outlook, and a long line breaks" with scenarios {
  with_game(() => {
    expect answers("--seed 2", "", "hint\n") == [
      "Outlooks for scene 1:",
      "  +1: c1-c3",
      "  -1: a1-b3, b1-a2, b1-b2, b1-c2, c1-c2, d1-d2, d1-e2, e1-c2, e1-d3, wait",
      "  -2: a1-c2, c1-c4, d1-c2",
      move_prompt,
    ]
    expect answers("--seed 2", "c1 c3\nswap a1 c3\nready\n", "hint\n") == [
      "Outlooks for scene 2:",
      "  +1: b1-b2, b1-c2, d1-c2, d1-d2, e1-d3",
      "  0: a1-b3, b1-a2, b1-c1, c3-a3, c3-b3, c3-c1, c3-c2, c3-c4, c3-d3, c3-e3,",
      "      d1-c1, d1-e2, e1-c2, wait",
      "  -1: a1-c2",
      move_prompt,
    ]
  })
}

test "a capture is listed by its squares, among the other moves" with scenarios {
  set_time_limit(120s)
  with_game(() => {
    earlier = "d1 d2\nready\ne1 c2\nc1 d1\nready\n"
    expect answers("--level hard --seed 1 --second", earlier, "hint\n") == [
      "Outlooks for scene 3:",
      "  -2: c2-e3",
      "  -3: b1-b2, c2-d4",
      "  -4: b1-a2, c2-b4",
      "  -5: b1-c1, c2-a3, c2-e1, d1-c1, d2-c1, d2xd3, d2-e1, d2-e2, d2-e3, wait",
      "  -7: d1-e1",
      move_prompt,
    ]
  })
}

test "a hint puts a win above any lead, and a loss below" with scenarios {
  with_game(() => {
    expect answers("--seed 80", to_scene_four, "hint\n") == [
      "Outlooks for scene 4:",
      "  win: b4xa5, b4xc4, c2-d1, c2-d2",
      "  +2: b4-b3, c2-b1, c2-b2, c2-c1",
      "  +1: b4-a3, b4-a4, b4-c3, wait",
      "  loss: a1-b3, b4-b5, b4-c5, c2-b3, c2-c3, c2-d3",
      move_prompt,
    ]
    expect answers("--seed 80", "{to_scene_four}b4 b3\n", "hint\n") == [
      "Outlooks for scene 4:",
      "  +2: c2-d1, c2-d2",
      "  +1: b3-b4",
      "  0: b3-a2, b3-a3, b3-a4, b3-b2, b3-c3, b3-c4, c2-b1, c2-b2, c2-c1, wait",
      "  loss: c2-c3, c2-d3",
      move_prompt,
    ]
  })
}

test "in the last scene, each outlook is a win, a draw or a loss" with scenarios {
  with_game(() => {
    expect answers("--level easy --seed 69 --second", to_last_scene, "hint\n") == [
      "Outlooks for scene 7:",
      "  win: c2-c3, c2-d3, e1-d3",
      "  draw: c2-b1, c2-b2, c2-b3, c2-c1, c2-d2, d1-c1, d1-d2, d1-e2, wait",
      "  loss: a1-b3",
      move_prompt,
    ]
  })
}

test "behind the curtain, a hint weighs your heads against the rival's" with scenarios {
  with_game(() => {
    hint: List<Text> = [
      "The rival holds: king, wolf, granny, fool, devil",
      "  KING beats 2 and loses to 2",
      "  WOLF beats 2 and loses to 2",
      "  GRANNY beats 2 and loses to 2",
      "  FOOL beats 2 and loses to 2",
      "  DEVIL beats 2 and loses to 2",
      "Chance of a threat as the curtain rises: you 40%, rival 70%.",
      swaps_prompt,
    ]
    expect answers("--seed 2", "c1 c3\n", "hint\n") == hint
    expect answers("--seed 2", "c1 c3\nswap a1 c3\n", "HINT\n") == hint
  })
}

test "the chances follow your swaps, and a reset" with scenarios {
  with_game(() => {
    options = "--seed 87 --second"
    counts: List<Text> = [
      "The rival holds: king, wolf, granny, fool, fool, devil",
      "  KING beats 2 and loses to 3",
      "  WOLF beats 3 and loses to 2",
      "  GRANNY beats 3 and loses to 2",
      "  DEVIL beats 2 and loses to 3",
    ]
    expect answers(options, to_lost_fool + each("", "swap c3 wolf\nreset\n"), "hint\n")
      == counts + ["Chance of a threat as the curtain rises: you 66%, rival 50%.", swaps_prompt]
    expect answers(options, "{to_lost_fool}swap c3 wolf\n", "hint\n")
      == counts + ["Chance of a threat as the curtain rises: you 56%, rival 33%.", swaps_prompt]
  })
}

test "a hint counts the heads in both boxes, and gives your twins one line" with scenarios {
  with_game(() => {
    (options, earlier) = ("--level easy --seed 79 --second", "b1 b2\nready\nd1 c1\ne1 d3\n")
    counts: List<Text> = [
      "The rival holds: king, king, wolf, granny, devil",
      "  WOLF beats 1 and loses to 3",
      "  GRANNY beats 1 and loses to 3",
      "  FOOL beats 3 and loses to 2",
      "  DEVIL beats 3 and loses to 1",
    ]
    expect answers(options, earlier, "hint\n")
      == counts + ["Chance of a threat as the curtain rises: you 85%, rival 55%.", swaps_prompt]
    expect answers(options, "{earlier}swap d3 fool\n", "hint\n")
      == counts + ["Chance of a threat as the curtain rises: you 90%, rival 70%.", swaps_prompt]
  })
}

test "notes list the moves that were worse than the best, asked about or not" with scenarios {
  set_time_limit(120s)
  with_game(() => {
    earlier = "d1 d2\nready\ne1 c2\nc1 d1\nready\nhint\nd1 e1\n"
    expect answers("--level hard --seed 1 --second", earlier, "notes\n") == [
      "Notes on your moves:",
      "  4. e1-c2 (-4). Best (-2): b1-a2, b1-c2",
      "  8. d1-e1 (-7). Best (-2): c2-e3",
      move_prompt,
    ]
    expect answers("--seed 80", "{to_scene_four}hint\nb4 b3\n", "notes\n") == [
      "Notes on your moves:",
      "  7. b1-b2 (+1). Best (+2): c2-c3",
      " 13. b4-b3 (+2). Best (win): b4xa5, b4xc4, c2-d1, c2-d2",
      move_prompt,
    ]
  })
}

test "there are no notes before a move, or if each was among the best" with scenarios {
  with_game(() => {
    expect answers("--seed 2", "", "notes\n") == ["No notes.", move_prompt]
    expect answers("--seed 87 --second", to_lost_fool, "notes\n") == ["No notes.", swaps_prompt]
  })
}

test "a wait gets a note, and a move that was refused doesn't" with scenarios {
  with_game(() => {
    expect answers("--seed 2", "b1 b3\nwait\nwait\n", "notes\n")
      == ["Notes on your moves:", "  1. wait (-1). Best (+1): c1-c3", swaps_prompt]
  })
}

test "--notes adds the notes when the play finishes" with scenarios {
  with_game(() => {
    expect final_notes("--level easy --seed 69 --second", "{to_last_scene}c2 d3\nd3 d4\ne1 d3\n")
      == [
        "",
        "Notes on your moves:",
        " 14. c1-b1 (-2). Best (-1): c1-c2, c1-d2",
        " 18. b5xb4 (-1). Best (+1): e2-d1",
      ]

    // Move 10 isn't listed, since every move lost by then.
    input = "d1 d2\nready\nd2 d3\nb1 c1\nswap c1 devil\nready\nc1 c2\nc2 b1\n"
    expect final_notes("--seed 213 --second", input) == [
      "",
      "Notes on your moves:",
      "  4. d2-d3 (-4). Best (-2): b1-b2, b1-c2",
      "  8. c1-c2 (loss). Best (-2): c1-b2, c1-d2",
    ]
  })
}

test "--notes adds the notes when you quit, or the input ends" with scenarios {
  with_game(() => {
    expect final_notes("--seed 87 --second", "{to_lost_fool}notes\nquit\n") == ["", "No notes."]
    expect final_notes("--level easy --seed 4", "") == ["", "No notes."]
    expect final_notes("--seed 2", each("wait\n", "wait\nquit\n"))
      == ["", "Notes on your moves:", "  1. wait (-1). Best (+1): c1-c3"]
  })
}

test "help explains the prompter's commands, and --help gives its option" with scenarios {
  with_game(() => {
    commands = answers("--seed 1", "", "help\n").filter_map(line => line.words().first())
    expect commands.count(word => word == "hint") == 2 and commands.has("notes")
    expect run_command("--help").stdout.contains("--notes")
  })
}

// Each line of a scene's hint as it's printed, such as ("+1", ["b1-b2", "wait"]).
fn hinted(take session: Session) -> List<(Text, List<Text>)> {
  lines = session.respond("hint")
  lines[1..lines.size - 1].map(line => {
    (outlook, some(moves)) = line.trim().cut_text(": ") else panic("a line names its outlook")
    (Text(outlook), moves.split_text(", ").map(move => Text(move)))
  })
}

fn worth(outlook: Str) -> Int {
  match outlook {
    "win" => 1000
    "draw" => 0
    "loss" => -1000
    else => outlook.to_int() else panic("not an outlook")
  }
}

// The worst that the scene can end for you, if you take any move of the hint's top line and the
// rival takes any move at all.
fn worst_ending(play: Play) -> Int {
  endings = match play.phase() {
    :turn(:rival) => play.moves().map(move => worst_ending(play_after(play, move)))
    :turn(:you) =>
      hinted(session_at(play))[0].1.map(name => worst_ending(play_after_typing(play, name)))
    :curtain => return play.applause(:you) - play.applause(:rival)
    :over(:draw) => return worth("draw")
    :over(:rout(winner) | :more_applause(winner)) =>
      return worth(if winner == :you { "win" } else { "loss" })
  }

  endings.min() else panic("there's always a move")
}

fn play_after_typing(play: Play, line: Str) -> Play {
  some(:step(from, to)) = command.parse(line) else return play_after(play, :wait)
  body = play.stage.occupant(from) else panic("nobody stands there")
  play_after(play, :step(Step { body, to }))
}

test "following the hint ends the scene as well as it promised, whatever the rival does" {
  var scenes = Set<Int>()
  for seed in 0..3 {
    _ = play_out(Player(seed, is_skilled: true), (edit player) => {
      // Every line of play is tried, so this starts at most four moves from the curtain.
      play = play_of(player.session)
      if play.phase() is :turn(_) and play.moves_left_in_scene() <= 4 {
        for (outlook, moves) in hinted(player.session) {
          move = player.rng.choice(moves) else panic("a line has a move")
          expect worst_ending(play_after_typing(play, move)) == worth(outlook)
          scenes.add(play.scene)
        }
      }

      player.take_turn()
    })
  }

  expect scenes.size == 7
}

test "each hint has every legal move once and in order, and the notes agree with the hints" {
  var expected: List<Text> = ["Notes on your moves:"]
  end = play_out(Player(each(0..8)), (edit player) => {
    play = play_of(player.session)
    if play.phase() is :curtain { return player.take_turn() }

    hint = hinted(player.session)
    listed = hint.flat_map(((_, moves)) => moves)
    expect listed.size == play.moves().size
    expect play.moves().all(move => {
      listed.any(name => play_after_typing(play, name) == play_after(play, move))
    })

    for at in 1..hint.size { expect worth(hint[at - 1].0) > worth(hint[at].0) }
    for (_, moves) in hint {
      expect moves.map(name => (name == "wait", Text(name[..2]), Text(name[3..]))).is_sorted()
    }

    line = if player.rng.below(3) == 0 { player.rng.below(hint.size) } else { 0 }
    move = player.rng.choice(hint[line].1) else panic("a line has a move")
    known = player.session.record.size
    _ = player.session.respond(move)
    if line > 0 {
      number = player.session.record[known][..4]
      expected.push("{number} {move} ({hint[line].0}). Best ({hint[0].0}): {hint[0].1.join(", ")}")
    }
  })

  expect notes(end.session.turns()) == if expected.size > 1 { expected } else { ["No notes."] }
}

test "asking for hints and notes at every prompt changes nothing" {
  seed = each(0..4)
  var curious = Player(seed)
  end = play_out(Player(seed), (edit quiet) => {
    for line in ["hint", "notes"] {
      expect curious.session.respond(line).last() == quiet.screen.last()
    }

    curious.take_turn()
    quiet.take_turn()
    expect curious.screen == quiet.screen
  })

  expect curious.session.record == end.session.record
}
