// Checks that the hard level beats the normal one in two plays out of three. That's too slow for
// the gate, so run `stet run slow/levels.stet` after a change to the search or the levels.
import /src/self_play

const play_count = 30

fn main() -> u8 {
  wins = self_play.rival_wins(yours: :normal, rivals: :hard, play_count: play_count)
  Console.print("hard won {wins} of {play_count}")
  if 3 * wins >= 2 * play_count { 0 } else { 1 }
}
