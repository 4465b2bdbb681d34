// Checks that hints and notes take two seconds at most, on the hardest stages that we know of.
import arrays
import /src/grid { Square }
import /src/play { Play }
import /src/prompter { Turn }
import /src/props { Head }
import /src/stage { Stage }

// A search for the slowest hint found this stage, where all ten puppets are out in the open.
fn crowded_stage() -> Stage {
  squares: [Square?; 10] = [19, 17, 21, 6, 2, 7, 3, 15, 18, 8]
  heads = Stage.opening().heads
  order: [Int; 10] = [4, 9, 0, 3, 1, 2, 5, 7, 8, 6]
  Stage.new(squares, arrays.map(order, at => heads[at]))
}

// Each of your 16 turns in a play, all on that stage.
fn longest_play() -> List<Turn> {
  var play = Play.new(crowded_stage(), :you), turns = List<Turn>()
  loop {
    match play.phase() {
      :turn(side) => {
        if side == :you { turns.push(Turn.new(play, :wait)) }

        // allow(slow-guard): it's nothing beside the search.
        play.make_move(:wait)
      }
      :curtain => play.raise_curtain([], [])
      :over(_) => return turns
    }
  }
}

fn is_quick(title: Str, answer: fn() -> List<Text>) -> Bool {
  start = Clock.monotonic()
  lines = answer()
  elapsed = Clock.monotonic() - start
  Console.print("{title}: {lines.size} lines in {elapsed}")
  elapsed <= 2s
}

fn main() -> u8 {
  turns = longest_play()

  // The rival holds seven heads, which is the most that it can at a curtain.
  two_lost = Stage.new([none, 17, 21, 6, none, 7, 3, 15, 18, 8], Stage.opening().heads)
  checks = [
    is_quick("hint in a scene", () => prompter.hint_on_moves(turns[1].play)),
    is_quick("hint behind the curtain", () => prompter.hint_on_heads(two_lost)),
    is_quick("notes", () => prompter.notes(turns)),
  ]
  if checks.all(passed => passed) { 0 } else { 1 }
}
