// Heads Will Swap, a capture game that's played a line at a time.
import cli
import io
import ./casting
import ./guide
import ./interval
import ./level { Level }
import ./prompter
import ./session { Session }
import ./view

// The rival's swaps are chosen only to be sealed, and are read only to raise the curtain.
claim never uses casting.choose_swaps except [interval.Interval.begin]
claim never uses interval.Interval.finish except [session.Session.respond]

// Plays Heads Will Swap against the computer.
data Options {
  level: Level = :normal,  // how hard the rival tries
  second: Bool,            // let the rival move first
  seed: Int?,              // make the rival's choices repeatable
  notes: Bool,             // follow the final record with notes on your moves
}

Options is cli.Cli { level as "--level", seed as "--seed N" }

fn print_lines(lines: [Text]) {
  for line in lines.flat_map(line => view.wrap(line)) { Console.print(line) }
}

// Plays until the play ends, the player quits or the input runs out.
fn converse(edit session: Session) {
  var input = io.stdin()
  print_lines(session.screen(news: session.record[1..]))  // The status line names the scene.
  while not session.is_over() {
    line = input.read_line() else return
    print_lines(session.respond(line.utf8_lossy()))
  }
}

fn main() -> u8 {
  options = cli.read<Options>("heads-will-swap") catch e { return cli.report(e) }
  seed = options.seed else Random.below(1_000_000_000)
  var session = Session.new(options.level, if options.second { :rival } else { :you }, seed)
  Console.print(guide.welcome)
  converse(edit session) catch e { return io.report(1, "heads-will-swap: {e}") }

  // The seed gives away the rival's swaps, so it's only shown afterward.
  Console.print("\nRecord of the play (level {options.level.name}, seed {seed})")
  print_lines(session.record)
  if options.notes { print_lines([Text("")] + prompter.notes(session.turns())) }
  0
}
