// Heads Will Swap, a capture game that's played a line at a time.
import ./view

fn main() -> u8 {
  Console.print("HEADS WILL SWAP")
  for line in view.circle() { Console.print(line) }
  0
}
