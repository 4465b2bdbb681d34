// The computer plays both sides, to compare two levels. The game never calls anything here: it's
// for level.tests and slow/levels.stet.
import random { Rng }
import ./casting
import ./level { Level }
import ./play { Ending, Play, play_after }
import ./props { Side }
import ./search
import ./stage { Stage, Swap }

// How many of these plays the rival wins. The sides take turns to open.
pub fn rival_wins(yours: Level, rivals: Level, play_count: Size) -> Int {
  endings = List.filled_by(play_count, seed => ending_of(yours, rivals, seed))
  endings.count(ending => ending is :rout(:rival) | :more_applause(:rival))
}

fn ending_of(yours: Level, rivals: Level, seed: Int) -> Ending {
  var rng = random.new(seed), play = Play.new(Stage.opening(), Side.all[seed % 2])
  loop {
    match play.phase() {
      :turn(side) => {
        level = if side == :you { yours } else { rivals }
        play = play_after(play, search.best_move(play, level.move_depth, edit rng))
      }
      :curtain => {
        your_swaps = swaps_at(yours, play, :you, edit rng)
        play.raise_curtain(your_swaps, swaps_at(rivals, play, :rival, edit rng))
      }
      :over(ending) => return ending
    }
  }
}

fn swaps_at(level: Level, play: Play, side: Side, edit rng: Rng) -> List<Swap> {
  proved require play.phase() is :curtain

  casting.choose_swaps(play, side, level.swap_breadth, level.swap_depth, edit rng)
}
