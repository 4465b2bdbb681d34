// Helpers that run the real main on a simulated machine, and then tests of the program as a whole:
// its options, its input and its endings. Each subject's own cases are beside its code.
import server/scenarios { run_command }
import ./props { Side }

pub fn with_game(scene: fn()) { scenarios.run(main, autostart: false, scene) }

// All that's printed before the final record, and all that's printed from its heading on.
pub data Printout { conversation: Text, ending: Text }

pub fn printout(options: Str, input: Str) -> Printout {
  result = run_command(options, input: input)
  expect result.exit_code == 0 and result.stderr == ""
  heading = "Record of the play"
  (conversation, some(rest)) = result.stdout.cut_text("\n{heading}") else panic("there's no record")
  Printout { conversation, ending: "{heading}{rest}" }
}

// The lines that are printed in answer to `input` when it's typed after `earlier`.
pub fn answers(options: Str, earlier: Str, input: Str) -> List<Text> {
  lines_added(
    printout(options, earlier).conversation,
    printout(options, "{earlier}{input}").conversation,
  )
}

// The final record, and the notes after it.
pub fn record_and_notes(options: Str, input: Str) -> Text {
  printout("{options} --notes", input).ending
}

// What `--notes` adds at the end of the output, which is otherwise the same.
pub fn final_notes(options: Str, input: Str) -> List<Text> {
  (plain, noted) = (printout(options, input), printout("{options} --notes", input))
  expect noted.conversation == plain.conversation
  lines_added(plain.ending, noted.ending)
}

fn lines_added(shorter: Str, longer: Str) -> List<Text> {
  expect longer.starts_with(shorter)
  longer.trim_prefix(shorter).lines().map(line => Text(line))
}

pub const move_prompt = "Your move? (FROM TO, wait, moves, help)"
pub const swaps_prompt = "Your swaps? (swap SQUARE SQUARE, swap SQUARE HEAD, reset, ready)"

// With seed 26, you then wear a fool on a1 and a granny on d1, and have another of each in your
// box.
pub const to_full_box = "c1 c3\nswap a1 b1\nswap b1 e1\nready\ne1 d3\nc3 c5\nd3 e5\n"

// Each line that doesn't suit the moment is refused, so this gets to the end of any play.
fn idle_player() -> Text { "wait\nready\n".repeat(40) }

test "it shows the stage and the threats, and the record when the input ends" with scenarios {
  with_game(() => {
    result = run_command("--seed 7", input: "b1 b2\n")
    expect result.exit_code == 0 and result.stderr == ""
    expect result.stdout.contains("1 | WOLF   | FOOL   | KING   | GRANNY | DEVIL  |\n")
    expect result.stdout.contains("You threaten: nothing\nRival threatens: nothing\n")
    expect result.stdout.contains("seed 7)\nScene 1\n  1. You:   FOOL walks b1-b2\n  2. Rival: ")
  })
}

const readme: Str = embed "../README.md"

test "README.md's first play runs as it's shown" with scenarios {
  with_game(() => {
    (options, lines) = ("--level normal --seed 2", ["c1 c3", "swap a1 c3", "ready"])
    expect readme.contains("tmp/main {options}\n")
    blocks = readme.split_text("```text\n").map(rest => Text(rest.cut_text("```").0))
    [_, opening, ..] = blocks else panic("it shows the opening")
    expect printout(options, "").conversation == opening
    var input = ""
    for at, line in lines {
      input.add("{line}\n")
      expect readme.contains("Type `{line}`")
      expect printout(options, input).conversation.ends_with(blocks.last_items(lines.size)[at])
    }
  })
}

test "a player who does nothing loses, and the same seed gives the same play" with scenarios {
  with_game(() => {
    result = run_command("--level easy --second --seed 3", input: idle_player())
    expect result.exit_code == 0 and result.stdout.contains("The rival wins")
    expect run_command("--level easy --second --seed 3", input: idle_player()) == result
    expect run_command("--level easy --second --seed 4", input: idle_player()) != result
  })
}

// What a session prints in answer to some lines, with its record at the end.
fn transcript(level: Level, opener: Side, seed: Int, input: Str) -> Text {
  var session = Session.new(level, opener, seed), lines: List<Text> = [guide.welcome]
  lines += session.screen(news: session.record[1..])
  for line in input.lines() {
    if not session.is_over() { lines += session.respond(line) }
  }

  lines += ["", "Record of the play (level {level.name}, seed {seed})"] + session.record
  lines.flat_map(line => view.wrap(line)).join("\n") + "\n"
}

test "it prints just what a session with its options answers" with scenarios {
  with_game(() => {
    (options, level, opener, input) = each(
      ("", Level.normal, Side.you, idle_player()),
      ("--level easy --second", Level.easy, Side.rival, idle_player()),
      ("--level hard --second", Level.hard, Side.rival, Text("moves\n")),
    )
    expect run_command("--seed 5 {options}", input: input).stdout
      == transcript(level, opener, 5, input)
  })
}

test "every line fits in 80 columns" with scenarios {
  with_game(() => {
    input = "rules\nhelp\nmoves\n" + "hint\nwait\nnotes\nswap king wolf\nready\n".repeat(40)
    output = run_command("--seed {each(0..3)}", input: input).stdout
    expect output.lines().filter(line => line.size > 80) == []
  })
}

test "nothing is read after quit, and the seed is shown only then" with scenarios {
  with_game(() => {
    output = run_command("", input: "quit\nb1 b2\n").stdout
    expect output.ends_with(")\nScene 1\n") and output.count("seed") == 1
  })
}

test "each play gets a new seed, and the seed that's printed repeats the play" with scenarios {
  with_game(() => {
    var seeds = Set<Text>()
    for _ in 0..5 {
      result = run_command("--level easy", input: idle_player())
      (_, some(rest)) = result.stdout.cut_text(", seed ") else panic("the record names its seed")
      seed = rest.cut(')').0
      expect run_command("--level easy --seed {seed}", input: idle_player()) == result
      seeds.add(seed)
    }

    expect seeds.size == 5
  })
}

test "bytes that aren't text are refused like any other mistake" with scenarios {
  with_game(() => {
    result = run_command("", input: concat([[u8(0xff), 0, 27], "\r\nb1 b2\r\n"]))
    expect result.stdout.contains("That isn't a command.") and result.stdout.contains("b1-b2")
  })
}

test "a wrong option exits with 2" with scenarios {
  with_game(() => {
    result = run_command("--level impossible")
    expect result.exit_code == 2 and result.stdout == "" and result.stderr.contains("--level")
    expect run_command("--seed many").exit_code == 2
    expect run_command("--help").stdout.contains("--level")
  })
}

test "a blank line gets the prompt, and a command that doesn't suit it is refused" with scenarios {
  with_game(() => {
    expect answers("--seed 2", "", "\n") == [move_prompt]
    expect answers("--seed 2", "", each("swap a1 b1\n", "reset\n", "ready\n"))
      == ["The curtain isn't down.", move_prompt]
    expect answers("--seed 2", "pass\n", each("moves\n", "b1 b2\n", "wait\n"))
      == ["Nobody moves while the curtain is down.", swaps_prompt]
  })
}

test "equal applause after the last scene is a draw" with scenarios {
  with_game(() => {
    input = "b1 b2\nswap c1 b2\nswap d1 b2\nswap e1 b2\nready\ne1 d3\nd3 e1\nswap a1 b2\n"
      + "swap d1 b2\nready\nb2 a2\nd1 d2\nc1 b1\nswap a1 e1\nswap a2 d2\nready\nb1 c1\n"
      + "d2 d3\nswap e1 c1\nswap a2 d3\nswap c1 d3\nready\nc1 c3\nd3 e3\na1 c2\n"
      + "swap e3 granny\nswap c3 devil\nswap c2 wolf\nready\ne1 d3\nc2 b4\nswap e3 c3\n"
      + "swap c3 wolf\nswap d3 b4\nswap b4 granny\nready\ne3 d4\nb4 c2\nwait\n"
    expect printout("--level easy --seed 21 --second", input).ending.lines().ends_with([
      " 32. You:   wait",
      "     Curtain. You hold the spotlight on d3.",
      "It's a draw. Applause: you 6, rival 6.",
    ])
  })
}

test "you win on applause" with scenarios {
  with_game(() => {
    input = "c1 c3\nswap a1 c3\nswap b1 e1\nswap d1 e1\nswap e1 c3\nready\nc3 b3\nb3 a3\n"
      + "a3 a2\nswap a1 d1\nswap b1 a2\nswap d1 e1\nswap e1 a2\nready\na1 c2\nb1 b2\n"
      + "swap d1 a2\nswap a2 c2\nready\nc2 a1\nb2 b3\na2 e2\nswap d1 b3\nswap a1 e2\n"
      + "swap b3 e2\nready\nb3 b2\ne2 d2\nswap a1 d2\nswap b2 d2\nready\nd2 d3\nd3 c3\n"
      + "b2 a2\nswap d1 a1\nswap a1 fool\nswap c3 granny\nready\nc3 d3\nd3 d1\n"
    expect printout("--level normal --seed 58 --notes", input).ending.lines().ends_with([
      " 32. Rival: granny hops c4-e3",
      "     Curtain. Nobody holds the spotlight on d3.",
      "You win on applause. Applause: you 6, rival 5.",
      "",
      "Notes on your moves:",
      "  7. a3-a2 (+1). Best (+2): a3-c3",
      "  9. a1-c2 (-1). Best (0): a2-a3, a2-b2",
      " 25. d3-c3 (+1). Best (+3): b2-c2, b2-c3",
    ])
  })
}

test "the rival wins on applause" with scenarios {
  with_game(() => {
    input = "c1 c3\nswap a1 c3\nswap b1 c3\nswap e1 c3\nready\nc3 b3\nb3 b4\nb4 a4\n"
      + "swap d1 e1\nswap e1 a4\nready\na1 c2\nb1 a2\nswap d1 c2\nswap a4 wolf\n"
      + "swap c2 a2\nswap a2 granny\nready\nc2 b4\na4 a5\na2 b3\nswap d1 fool\nswap b4 b3\n"
      + "swap b3 king\nready\nb3 a4\nb4 a2\nswap a4 a2\nready\nd1 e1\na4 b4\na2 c1\n"
      + "swap e1 wolf\nready\nc1 e2\ne1 d1\n"
    expect printout("--level normal --seed 36", input).ending.lines().ends_with([
      " 32. Rival: wolf slides d5-c5",
      "     Curtain. Nobody holds the spotlight on d3.",
      "The rival wins on applause. Applause: you 6, rival 7.",
    ])
  })
}
