// Heads Will Swap, a capture game that's played a line at a time.
import ./play { Play }
import ./stage { Stage }
import ./view

fn main() -> u8 {
  Console.print("HEADS WILL SWAP")
  play = Play.new(Stage.opening(), :you)
  for line in view.picture(play) + view.threats(play.stage) { Console.print(line) }
  0
}
