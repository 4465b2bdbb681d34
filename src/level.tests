import random
import ./casting
import ./play { Ending, Play }
import ./props { Side }
import ./search
import ./stage { Stage, Swap }

fn swaps_at(level: Level, play: Play, side: Side, edit rng: random.Rng) -> List<Swap> {
  casting.choose_swaps(play, side, level.swap_breadth, level.swap_depth, edit rng)
}

// The computer plays both sides, and they take turns to open.
fn self_play(yours: Level, rivals: Level, seed: Int) -> Ending {
  var rng = random.new(seed), play = Play.new(Stage.opening(), Side.all[seed % 2])
  loop {
    match play.phase() {
      :turn(side) => {
        level = if side == :you { yours } else { rivals }
        play.make_move(search.best_move(play, level.move_depth, edit rng))
      }
      :curtain => {
        your_swaps = swaps_at(yours, play, :you, edit rng)
        play.raise_curtain(your_swaps, swaps_at(rivals, play, :rival, edit rng))
      }
      :over(ending) => return ending
    }
  }
}

test "normal beats easy in most plays" {
  set_time_limit(120s)
  endings = List.filled_by(20, seed => self_play(:easy, :normal, seed))
  expect endings.count(ending => ending is :rout(:rival) | :more_applause(:rival)) >= 14
}
