// Cases of `undo` in the whole program, and then random plays with it.
import server/scenarios { run_command }
import ./main { answers, final_notes, move_prompt, record_and_notes, with_game }

// What `stage` prints after `earlier`, with a line of news below the prop boxes.
fn stage_with_news(options: Str, earlier: Str, news: Str) -> List<Text> {
  lines = answers(options, earlier, "stage\n")
  boxes = lines.find_where(line => line.starts_with("Your box: ")) else panic("there's no box")
  lines[..=boxes] + [Text(""), Text(news)] + lines[boxes + 1..]
}

test "undo mends a slip of the finger" with scenarios {
  with_game(() => {
    expect answers("--seed 2", "", "undo\n") == [no_move, move_prompt]
    expect answers("--seed 2", "undo\nb1 c2\n", "undo\n")
      == stage_with_news("--seed 2", "", "Took back move 1: b1-c2.")
    expect record_and_notes("--seed 2", "undo\nb1 c2\nundo\nb1 b2\nquit\n").lines() == [
      "Record of the play (level normal, seed 2)",
      "Scene 1",
      "  1. You:   FOOL walks b1-b2",
      "  2. Rival: king slides c5-c3",
      "     Curtain. The rival holds the spotlight on c3.",
      "",
      "Notes on your moves:",
      "  1. b1-b2 (-1). Best (+1): c1-c3",
    ]
  })
}

test "undo doesn't go back past a curtain that has risen, so you can't peek" with scenarios {
  with_game(() => {
    // The rival has moved since the curtain rose only if it leads the scene.
    options = each("--seed 2", "--seed 2 --second")
    earlier = each("b1 b2\nready\n", "b1 b2\nready\nwait\nundo\n")
    expect answers(options, earlier, "undo\n") == [swaps_were_seen, move_prompt]
    expect record_and_notes(options, "{earlier}undo\nwait\n")
      == record_and_notes(options, "b1 b2\nready\nwait\n")
  })
}

test "the rival's opening move stays, and undo may be in either case" with scenarios {
  set_time_limit(120s)
  with_game(() => {
    options = "--level hard --second --seed 5"
    earlier = "undo\nd1 e2\n"
    expect answers(options, "", "undo\n") == [no_move, move_prompt]
    expect answers(options, earlier, "UNDO\nundo\n")
      == stage_with_news(options, "", "Took back move 2: d1-e2.") + [Text(no_move), move_prompt]
  })
}

test "the hard rival answers a wait just as it did before it was taken back" with scenarios {
  set_time_limit(120s)
  with_game(() => {
    input = "undo\nd1 e2\nUNDO\nundo\nd1 d2\nready\nwait\nUndo\nwait\n"
    output = run_command("--level hard --second --seed 5", input: input).stdout
    [.., before, undone, again, _] = output.split_text(move_prompt).list() else panic("it prompts")
    expect before.contains("  4. You:   wait\n  5. Rival: wolf slides b3-b2\n") and again == before
    expect undone.contains("\nTook back move 4: wait.\n")
  })
}

test "undo behind the curtain forgets your swaps, and the rival seals the same" with scenarios {
  with_game(() => {
    (earlier, again) = ("b1 b2\nswap c1 e1\n", "b1 b2\nstage\nready\nquit\n")
    expect answers("--seed 2", earlier, "undo\n")
      == stage_with_news("--seed 2", "", "Took back move 1: b1-b2.")
    lines = answers("--seed 2", "{earlier}undo\n", again)
    expect lines == answers("--seed 2", "", again)
    news = lines.find("Scene 2") else panic("the curtain rose")
    expect lines[news..].starts_with([
      "Scene 2",
      "     Your heads:    no change",
      "     Rival's heads: a5 wolf to granny, b5 fool to king, c3 king to wolf,",
      "         d5 granny to devil, e5 devil to fool",
    ])
  })
}

test "undo gives back a capture, and lines that weren't moves don't count" with scenarios {
  with_game(() => {
    kept = "b1 b2\nready\n"
    earlier = "{kept}c1xc3\nhint\nc3 a5\n"
    expect answers("--seed 2", earlier, "undo 1\nundo\nrecord\nc1 c3\nquit\n")
      == [Text("That isn't a command. Type help for the list."), move_prompt]
        + stage_with_news("--seed 2", kept, "Took back move 3: c1xc3.")
        + answers("--seed 2", kept, "record\nc1 c3\n")
  })
}

test "undo can be repeated, and brings back a puppet that you lost" with scenarios {
  with_game(() => {
    (options, kept) = ("--level easy --seed 4", "c1 c3\nready\n")
    earlier = "{kept}wait\nwait\nundo\nwait\nb1 b2\n"
    expect answers(options, earlier, "undo\nundo\nundo\n")
      == stage_with_news(options, "{kept}wait\nwait\n", "Took back move 7: b1-b2.")
        + stage_with_news(options, "{kept}wait\n", "Took back move 5: wait.")
        + stage_with_news(options, kept, "Took back move 3: wait.")
    expect record_and_notes(options, "{earlier}undo\nundo\nundo\nc3xc5\nquit\n")
      == record_and_notes(options, "{kept}c3xc5\n")
  })
}

test "what's taken back is gone from the notes" with scenarios {
  with_game(() => {
    expect answers("--seed 2", "c1 c3\nundo\n", "notes\n") == ["No notes.", move_prompt]
    earlier = "c1 c3\nundo\nnotes\nb1 b2\nready\nwait\n"
    notes: List<Text> = ["Notes on your moves:", "  1. b1-b2 (-1). Best (+1): c1-c3"]
    expect answers("--seed 2", earlier, "notes\n")
      == notes + ["  3. wait (0). Best (+2): c1xc3", move_prompt]
    expect answers("--seed 2", "{earlier}notes\nundo\n", "notes\n") == notes + [Text(move_prompt)]
    expect final_notes("--seed 2", "{earlier}notes\nundo\nnotes\nc1 c3\n") == [Text("")] + notes
  })
}

test "a whole play ends as if its undone moves weren't made, and the end is final" with scenarios {
  with_game(() => {
    start = "c1 c3\nswap b1 c3\nready\nc3 e3\n"
    middle = "b1 c2\ne3 c3\nswap a1 e1\nswap d1 c3\nswap c2 c3\nready\n"
      + "c3 b3\nc2 c3\nswap e1 c3\nready\nc3 b4\nb4 a5\n"
    finish = "a1 b3\nswap a5 b3\nswap b3 fool\nready\n"
    input = "undo\n{start}a1-c2\nrecord\nundo\n{middle}a5-b5\nswap king wolf\nundo\n{finish}"
    expect record_and_notes("--seed 24", input)
      == record_and_notes("--seed 24", "{start}{middle}{finish}")

    result = run_command("--level normal --seed 24 --notes", input: "{input}undo\n")
    expect result == run_command("--level normal --seed 24 --notes", input: input)
    expect result.stdout.lines().filter(line => line.starts_with("Took back"))
      == ["Took back move 5: a1-c2.", "Took back move 17: a5-b5."]
    expect result.stdout.lines().last_items(4) == [
      "The rival wins: you have lost three puppets. Applause: you 6, rival 6.",
      "",
      "Notes on your moves:",
      "  9. c3-b3 (0). Best (+1): c2-b2, c3-a3, c3-c4, c3-c5, c3-e3",
    ]
  })
}

test "help explains undo, and where it stops" with scenarios {
  with_game(() => {
    help = answers("--seed 1", "", "help\n").join(" ").words().list().join(" ")
    expect help.contains("At any time undo take back your latest move")
    expect help.contains("not past a curtain that has risen")
  })
}

// The news of taking back the first move in these lines of the record.
fn took_back(lines: [Text]) -> Text {
  words = lines[0].words().list()
  "Took back move {words[0].trim_suffix(".")}: {if words[2] == "wait" { words[2] } else { words[4] }}."
}

// `steady` never hears an undo. It's put back to a copy that was made before the move instead.
test "a play with undos goes on as if the moves that were taken back were never made" {
  var scenes = Set<Int>(), refusals = Set<Text>(), deepest = 0
  for seed in 0..40 {
    start = Player(seed, is_skilled: seed % 4 > 0, level: if seed < 36 { :easy } else { :normal })
    var fickle = copy start, since_curtain = List<Session>(), depth = 0
    _ = play_out(start, (edit steady) => {
      if steady.rng.below(3) > 0 {
        before = copy steady.session
        fickle.rng = steady.rng
        fickle.take_turn()
        steady.take_turn()
        expect fickle.screen == steady.screen
        if before.state is :on_stage(_) {
          since_curtain.push(before)
        } else if steady.session.state is :on_stage(_) {
          since_curtain.clear()
        }

        depth = 0
      } else if since_curtain.pop() is some(before) {
        news = took_back(steady.session.record[before.record.size..])
        expect fickle.session.respond("undo") == before.screen(news: [news])
        scenes.add(before.play().scene)
        steady.session = before
        depth += 1
        deepest = max(deepest, depth)
      } else {
        has_moved = steady.session.record.any(line => line.contains(". You:"))
        reason = if has_moved { swaps_were_seen } else { no_move }
        expect fickle.session.respond("undo") == [Text(reason), steady.session.prompt()]
        refusals.add(reason)
      }

      expect fickle.session.state == steady.session.state
      expect fickle.session.record == steady.session.record
      expect fickle.session.turns() == steady.session.turns()
    })
  }

  expect scenes.size == 7 and refusals.size == 2 and deepest == 3
}

test "however you undo, you're never behind a curtain that you've seen rise" {
  var risen = Set<Int>()
  _ = play_out(Player(each(0..8)), (edit player) => {
    curtain = if player.session.state is :behind_curtain(interval) {
      interval.play.scene
    } else {
      0
    }

    expect not risen.has(curtain)
    if player.rng.below(3) == 0 {
      _ = player.session.respond("undo")
    } else {
      player.take_turn()
      if player.screen.any(line => line.contains("Rival's heads:")) { risen.add(curtain) }
    }
  })

  expect not risen.is_empty()
}
