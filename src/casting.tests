import ./helpers { random_stage, stage_of, wait_until }

fn share(played: [Int], row: Int) -> Int { 100 * played.count(each => each == row) / played.size }

test "rock, paper and scissors are each played about a third of the time" {
  played = best_responses([[0, -1, 1], [1, 0, -1], [-1, 1, 0]])
  expect 30 <= share(played, each(0..3)) <= 36
}

test "an uneven game gets an uneven mix, and a row that's always worse gets nothing" {
  played = best_responses([[3, 0], [0, 1], [-1, -1]])
  expect 22 <= share(played, 0) <= 28 and not played.has(2)
}

test "a side swaps only heads that it holds" {
  for seed in 0..40 {
    var play = Play.new(random_stage(seed), :you), rng = random.new(seed)
    if play.phase() is :over(_) { continue }
    wait_until(edit play, 7)
    side = Side.all[seed % 2]
    expect choose_swaps(play, side, 4, 1, edit rng).all(swap => play.stage.may_swap(side, swap))
  }
}

test "every arrangement is a candidate, given enough tries" {
  var rng = random.new(1)
  expect candidates(Stage.opening(), :rival, 2000, edit rng).size == 120
}

test "it wears the captured head that's sure to win" {
  // The slider on c3 reaches all three of your puppets. Whichever heads you wear, a fool defeats
  // one of them, and both fools are in the rival's box.
  stage = stage_of(
    "king@a3 king@c1 wolf@e3 fool@box fool@box",
    "devil@box granny@a5 granny@c3 wolf@e5 devil@box",
  )
  var play = Play.new(stage, :you), rng = random.new(each(0..5))
  wait_until(edit play, 7)
  play.raise_curtain([], choose_swaps(play, :rival, 40, 1, edit rng))
  expect play.stage.heads[7].face == :fool
}

test "its choice can't be predicted" {
  var play = Play.new(Stage.opening(), :you), seen = Set<Face>()
  wait_until(edit play, 7)
  for seed in 0..30 {
    var rng = random.new(seed), stage = copy play.stage
    stage.rearrange(:rival, choose_swaps(play, :rival, 12, 1, edit rng))
    seen.add(stage.heads[7].face)
  }

  expect seen.size == 5
}
