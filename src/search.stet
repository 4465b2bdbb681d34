// Chooses a move by an alpha-beta search. It never looks past the curtain, since nobody knows which
// heads will be worn there.
import random { Rng }
import ./grid { Square }
import ./play { Move, Play, play_after, spotlight }
import ./props { Side, owner }
import ./stage { Stage }

// Scores are in hundredths of a point of applause.
const point = 100
const win = 10_000
pub const infinity = 2 * win

// A capture is worth more than its applause: the enemy is a puppet short, and nearer to a rout.
const puppet_worth = 100

// Picks at random among the moves that look best `depth` moves ahead.
pub fn best_move(play: Play, depth: Int, edit rng: Rng) -> Move {
  require play.phase() is :turn(_), depth >= 1
  claim play.is_legal(result) and is_rated_best(play, result, depth)
  claim terminates

  var moves = play.moves()
  rng.shuffle(edit moves)
  var best = Move.wait, best_score = -infinity
  for done, move in moves {
    invariant play.is_legal(best)
    invariant if done == 0 {
      best_score == -infinity
    } else {
      best_score == move_rating(play, best, depth)
    }

    invariant every other in moves[..done] { move_rating(play, other, depth) <= best_score }

    score = score_move(play, move, depth, best_score, infinity)
    if score > best_score {
      best = move
      best_score = score
    }
  }

  best
}

// No legal move is rated higher than this one.
pub spec fn is_rated_best(play: Play, move: Move, depth: Int) -> Bool {
  every other: Move {
    if play.is_legal(other) {
      move_rating(play, other, depth) <= move_rating(play, move, depth)
    }
  }
}

// However the search weighs the stage, a move that it rates best never passes up a win.
pub proof fn best_move_takes_a_win(play: Play, best: Move, other: Move, depth: Int) {
  require play.is_legal(best) and is_rated_best(play, best, depth)

  claim if wins_at_once(play, other) { wins_at_once(play, best) }

  // The winning move gets top marks, so the best one does too, and so it wins.
  only_a_win_gets_top_marks(play, other, depth)
  only_a_win_gets_top_marks(play, best, depth)
}

// A later win is rated lower, and so is any estimate of a play that isn't over.
proof fn only_a_win_gets_top_marks(play: Play, move: Move, depth: Int) {
  claim wins_at_once(play, move) == (move_rating(play, move, depth) == win - play.moves_made - 1)
}

spec fn wins_at_once(play: Play, move: Move) -> Bool {
  play.is_legal(move)
    and play_after(play, move).phase() is :over(:rout(winner) | :more_applause(winner))
    and winner == play.mover()
}

// What the play is worth to its mover by plain minimax, with nothing pruned.
spec fn rating(play: Play, depth: Int) -> Int {
  claim result.abs() <= win - play.moves_made
  claim if play.phase() is not :over(_) { result.abs() < win - play.moves_made }
  decreases (32 - play.moves_made, 2, 0)

  if depth <= 0 or play.phase() is not :turn(_) { return estimate(play) }
  top_rating(play, play.moves(), depth)
}

spec fn top_rating(play: Play, moves: [Move], depth: Int) -> Int {
  claim -win <= result < win - play.moves_made
  claim every move in moves { move_rating(play, move, depth) <= result }
  claim moves.is_empty() or any move in moves { move_rating(play, move, depth) == result }
  decreases (32 - play.moves_made, 1, moves.size)

  last = moves.last() else return -win
  max(top_rating(play, moves[..moves.size - 1], depth), move_rating(play, last, depth))
}

spec fn move_rating(play: Play, move: Move, depth: Int) -> Int {
  claim if play.is_legal(move) { result.abs() < win - play.moves_made } else { result == -win }
  decreases (32 - play.moves_made, 0, 0)

  if play.is_legal(move) { -rating(play_after(play, move), depth - 1) } else { -win }
}

// A score between `low` and `high` is exact. One beyond them may stop short of the exact one.
spec fn is_within_window(score: Int, exact: Int, low: Int, high: Int) -> Bool {
  (score <= low or score <= exact) and (score >= high or score >= exact)
}

// How good the play is for a side, if both sides make their best moves for `depth` more.
pub fn worth(play: Play, side: Side, depth: Int) -> Int {
  proved require depth >= 0
  claim -infinity <= result <= infinity

  score = search(play, depth, -infinity, infinity)
  if side == play.mover() { score } else { -score }
}

// Scores the play for its mover. A score that isn't between `low` and `high` is only a bound.
fn search(play: Play, depth: Int, low: Int, high: Int) -> Int {
  proved require depth >= 0 and -infinity <= low <= infinity and -infinity <= high <= infinity
  claim -infinity <= result <= infinity
  claim if low < high { is_within_window(result, rating(play, depth), low, high) }
  decreases (32 - play.moves_made, 1)

  if depth == 0 or play.phase() is not :turn(_) { return estimate(play) }
  var best = -infinity
  moves = play.moves()
  for done, move in moves {
    invariant if low < high { best < high and (best <= low or best <= rating(play, depth)) }
    invariant if low < high {
      every other in moves[..done] { move_rating(play, other, depth) <= best }
    }

    best = max(best, score_move(play, move, depth, max(low, best), high))
    if best >= high { break }
  }

  best
}

fn score_move(play: Play, move: Move, depth: Int, low: Int, high: Int) -> Int {
  proved require play.is_legal(move)
  proved require depth >= 1 and -infinity <= low <= infinity and -infinity <= high <= infinity
  claim -infinity <= result <= infinity
  claim if low < high {
    is_within_window(result, move_rating(play, move, depth), low, high)
  }

  decreases (32 - play.moves_made, 0)

  -search(play_after(play, move), depth - 1, -high, -low)
}

// Scores the play for its mover, without looking ahead.
fn estimate(play: Play) -> Int {
  claim -win <= result <= win

  side = play.mover()
  if play.phase() is :over(ending) {
    // A side wins as soon as it can, and loses as late as it can.
    return match ending {
      :rout(winner) | :more_applause(winner) => {
        if winner == side { win - play.moves_made } else { play.moves_made - win }
      }
      :draw => 0
    }
  }

  standing(play, side) - standing(play, side.other()) + initiative(play)
}

// What it's worth to move next. At the curtain the heads are unknown, so any enemy in reach may
// fall, though the side that moves second seldom gets to strike. The weights come from self-play.
fn initiative(play: Play) -> Int {
  side = play.mover()
  if play.phase() is not :curtain {
    return if play.stage.threats(side).is_empty() { 0 } else { 150 }
  }

  strike = percent_chance(play.stage.clashes(side).size)
  counterstrike = percent_chance(play.stage.clashes(side.other()).size)
  (300 * strike - 30 * counterstrike) / 100
}

// Roughly how often the new heads allow a capture. A face defeats two of the five.
table percent_chance(clash_count: Size) -> Int {
  0    => 0
  1    => 40
  2    => 65
  else => 80
}

fn standing(play: Play, side: Side) -> Int {
  scene = if play.phase() is :curtain { play.scene + 1 } else { play.scene }
  point * play.applause(side)
    + puppet_worth * play.stage.captures(side)
    + presence(play.stage, side, spotlight(scene))
}

// Rewards puppets that are in the spotlight, or one move from it.
fn presence(stage: Stage, side: Side, light: Square) -> Int {
  claim 0 <= result <= 300

  var score = 0
  for body, place in stage.squares {
    if owner(body) != side { continue }
    if place == light { score += 30 } else if stage.reaches(body, light) { score += 10 }
  }

  score
}
