import random
import ./helpers { after_waiting, at, stage_of }
import ./search
import ./self_play
import ./stage { Step }

test "normal beats easy in most plays" {
  set_time_limit(120s)
  expect self_play.rival_wins(yours: :easy, rivals: :normal, play_count: 20) >= 14
}

test "only hard finds a win that's five moves away" {
  // Hopping from e4 to c3 is the one move that forces a third capture before the curtain.
  stage = stage_of(
    "wolf@e3 king@box fool@d3 devil@box wolf@a3",
    "granny@d1 devil@c4 granny@a4 fool@box king@e4",
  )
  play = after_waiting(stage, :rival, 2)
  var rng = random.new(1)
  level = each(Level.all)
  move = search.best_move(play, level.move_depth, edit rng)
  expect (move == :step(Step { body: 9, to: at("c3") })) == (level == :hard)
}
