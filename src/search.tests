import ./helpers { act, after_waiting, at, random_stage, stage_of, wait_until }
import ./stage { Step }

fn choice(play: Play, depth: Int, seed: Int) -> Move {
  var rng = random.new(seed)
  best_move(play, depth, edit rng)
}

fn minimax(play: Play, depth: Int) -> Int {
  if depth == 0 or play.moves().is_empty() { return estimate(play) }
  play.moves().map(move => minimax_after(play, move, depth)).max() else panic("there are moves")
}

fn minimax_after(play: Play, move: Move, depth: Int) -> Int {
  var next = copy play
  next.make_move(move)
  -minimax(next, depth - 1)
}

test "pruning doesn't change the score, or the worth of the chosen move" {
  for seed in 0..30 {
    stage = random_stage(seed)
    if Play.new(stage, :you).phase() is :over(_) { continue }
    play = after_waiting(stage, Side.all[seed % 2], 2 + seed % 5)
    expected = minimax(play, 3)
    expect worth(play, play.mover(), 3) == expected
    expect worth(play, play.mover().other(), 3) == -expected
    expect minimax_after(play, choice(play, 3, seed), 3) == expected
  }
}

test "at every move of a play, the chosen move is one that minimax rates best" {
  moves_made = each(0..32)
  var tried = 0
  for seed in 4 * moves_made..4 * moves_made + 4 {
    stage = random_stage(seed)
    if Play.new(stage, :you).phase() is :over(_) { continue }
    play = after_waiting(stage, Side.all[seed % 2], moves_made)
    for depth in 1..=2 {
      expect minimax_after(play, choice(play, depth, seed), depth) == minimax(play, depth)
    }

    tried += 1
  }

  expect tried >= 1
}

test "it takes the capture that wins" {
  stage = stage_of(
    "wolf@box fool@box king@c1 granny@d1 devil@e1",
    "wolf@a5 fool@b5 devil@c5 granny@d5 king@e5",
  )
  expect choice(Play.new(stage, :rival), each(1..=5), 0) == :step(Step { body: 7, to: at("c1") })
}

test "it gets out of a threat" {
  stage = stage_of(
    "wolf@a1 fool@b1 king@a3 granny@d1 devil@e1",
    "wolf@a5 fool@b5 king@c5 granny@d5 devil@e5",
  )
  var play = Play.new(stage, :rival)
  expect not play.stage.threats(:you).is_empty()
  play.make_move(choice(play, 2, each(0..5)))
  expect play.stage.threats(:you).is_empty()
}

test "it doesn't end a scene in reach of the side that leads the next" {
  // The walker on a3 stands beside an enemy that it can't defeat, and can back away.
  stage = stage_of(
    "wolf@a1 fool@a3 king@d1 granny@e2 devil@e1",
    "wolf@a5 fool@a4 king@c5 devil@d5 granny@e5",
  )
  var play = Play.new(stage, :you)
  wait_until(edit play, 6)
  expect not play.stage.clashes(:rival).is_empty()
  play.make_move(choice(play, 1, each(0..5)))
  expect play.stage.clashes(:rival).is_empty()
}

test "it steps into the spotlight before the last curtain" {
  var play = Play.new(Stage.opening(), :you)
  wait_until(edit play, 31)
  play.make_move(choice(play, 1, each(0..5)))
  expect play.phase() == :over(:more_applause(:rival))
}

test "a play that's won on applause is worth a win to the winner, whoever moved last" {
  (opener, winner) = (each(Side.all), each(Side.all))
  var play = Play.new(Stage.opening(), opener)
  if winner != opener { act(edit play, "wait") }
  act(edit play, if winner == :you { "c1c3" } else { "c5c3" })
  wait_until(edit play, 32)
  expect worth(play, winner, 1) == win - 32 and worth(play, winner.other(), 1) == 32 - win
}
