// Checks that the hard level beats the normal one in two plays out of three. That's too slow for
// the gate, so run `stet run slow/levels.stet` after a change to the search or the levels.
import random { Rng }
import /src/casting
import /src/level { Level }
import /src/play { Ending, Play }
import /src/props { Side }
import /src/search
import /src/stage { Stage, Swap }

const play_count = 30

fn level_of(side: Side) -> Level {
  if side == :rival { :hard } else { :normal }
}

fn swaps_of(side: Side, play: Play, edit rng: Rng) -> List<Swap> {
  proved require play.phase() is :curtain

  level = level_of(side)
  casting.choose_swaps(play, side, level.swap_breadth, level.swap_depth, edit rng)
}

fn self_play(seed: Int) -> Ending {
  var rng = random.new(seed), play = Play.new(Stage.opening(), Side.all[seed % 2])
  loop {
    match play.phase() {
      :turn(side) => {
        move = search.best_move(play, level_of(side).move_depth, edit rng)

        // allow(slow-guard): it's nothing beside the search.
        play.make_move(move)
      }
      :curtain => {
        yours = swaps_of(:you, play, edit rng)
        play.raise_curtain(yours, swaps_of(:rival, play, edit rng))
      }
      :over(ending) => return ending
    }
  }
}

fn main() -> u8 {
  endings = List.filled_by(play_count, self_play)
  wins = endings.count(ending => ending is :rout(:rival) | :more_applause(:rival))
  Console.print("hard won {wins} of {play_count}")
  if 3 * wins >= 2 * play_count { 0 } else { 1 }
}
