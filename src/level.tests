import random
import ./casting
import ./helpers { at, stage_of, wait_until }
import ./play { Ending, Play }
import ./props { Side }
import ./search
import ./stage { Stage, Step, Swap }

fn swaps_at(level: Level, play: Play, side: Side, edit rng: random.Rng) -> List<Swap> {
  casting.choose_swaps(play, side, level.swap_breadth, level.swap_depth, edit rng)
}

// The computer plays both sides, and they take turns to open.
fn self_play(yours: Level, rivals: Level, seed: Int) -> Ending {
  var rng = random.new(seed), play = Play.new(Stage.opening(), Side.all[seed % 2])
  loop {
    match play.phase() {
      :turn(side) => {
        level = if side == :you { yours } else { rivals }
        play.make_move(search.best_move(play, level.move_depth, edit rng))
      }
      :curtain => {
        your_swaps = swaps_at(yours, play, :you, edit rng)
        play.raise_curtain(your_swaps, swaps_at(rivals, play, :rival, edit rng))
      }
      :over(ending) => return ending
    }
  }
}

test "normal beats easy in most plays" {
  set_time_limit(120s)
  endings = List.filled_by(20, seed => self_play(:easy, :normal, seed))
  expect endings.count(ending => ending is :rout(:rival) | :more_applause(:rival)) >= 14
}

test "each level tries harder than the one before" {
  (easier, harder) = each((Level.easy, Level.normal), (Level.normal, Level.hard))
  expect easier.move_depth < harder.move_depth
  expect easier.swap_breadth < harder.swap_breadth and easier.swap_depth < harder.swap_depth
}

test "only hard finds a win that's five moves away" {
  // Hopping from e4 to c3 is the one move that forces a third capture before the curtain.
  stage = stage_of(
    "wolf@e3 king@box fool@d3 devil@box wolf@a3",
    "granny@d1 devil@c4 granny@a4 fool@box king@e4",
  )
  var play = Play.new(stage, :rival), rng = random.new(1)
  wait_until(edit play, 2)
  play.raise_curtain([], [])
  level = each(Level.all)
  move = search.best_move(play, level.move_depth, edit rng)
  expect (move == :step(Step { body: 9, to: at("c3") })) == (level == :hard)
}
