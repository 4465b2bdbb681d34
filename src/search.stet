// Chooses a move by an alpha-beta search. It never looks past the curtain, since nobody knows which
// heads will be worn there.
import random { Rng }
import ./grid { Square }
import ./play { Move, Play, spotlight }
import ./props { Side, owner }
import ./stage { Stage }

// Scores are in hundredths of a point of applause.
const point = 100
const win = 10_000
pub const infinity = 2 * win

// A capture is worth more than its applause: the enemy is a puppet short, and nearer to a rout.
const puppet_worth = 100

// Picks at random among the moves that look best `depth` moves ahead.
pub fn best_move(play: Play, depth: Int, edit rng: Rng) -> Move {
  require play.phase() is :turn(_), depth >= 1
  claim play.is_legal(result)
  claim terminates

  var moves = play.moves()
  rng.shuffle(edit moves)
  var best = Move.wait, best_score = -infinity
  for move in moves {
    score = score_move(play, move, depth, best_score, infinity)
    if score > best_score {
      best = move
      best_score = score
    }
  }

  best
}

// How good the play is for a side, if both sides make their best moves for `depth` more.
pub fn worth(play: Play, side: Side, depth: Int) -> Int {
  proved require depth >= 0
  claim -infinity <= result <= infinity

  score = search(play, depth, -infinity, infinity)
  if side == play.mover() { score } else { -score }
}

// Scores the play for its mover. A score that isn't between `low` and `high` is only a bound.
fn search(play: Play, depth: Int, low: Int, high: Int) -> Int {
  proved require depth >= 0 and -infinity <= low <= infinity and -infinity <= high <= infinity
  claim -infinity <= result <= infinity
  decreases (32 - play.moves_made, 1)

  if depth == 0 or play.phase() is not :turn(_) { return estimate(play) }
  var best = -infinity
  for move in play.moves() {
    best = max(best, score_move(play, move, depth, max(low, best), high))
    if best >= high { break }
  }

  best
}

fn score_move(play: Play, move: Move, depth: Int, low: Int, high: Int) -> Int {
  proved require play.is_legal(move)
  proved require depth >= 1 and -infinity <= low <= infinity and -infinity <= high <= infinity
  claim -infinity <= result <= infinity
  decreases (32 - play.moves_made, 0)

  var next = copy play

  // allow(slow-guard): the check is a pass over ten bodies, and it keeps the search to the rules.
  next.make_move(move)
  -search(next, depth - 1, -high, -low)
}

// Scores the play for its mover, without looking ahead.
fn estimate(play: Play) -> Int {
  claim -win <= result <= win

  side = play.mover()
  if play.phase() is :over(ending) {
    // A side wins as soon as it can, and loses as late as it can.
    return match ending {
      :rout(winner) | :more_applause(winner) => {
        if winner == side { win - play.moves_made } else { play.moves_made - win }
      }
      :draw => 0
    }
  }

  standing(play, side) - standing(play, side.other()) + initiative(play)
}

// What it's worth to move next. At the curtain the heads are unknown, so any enemy in reach may
// fall, though the side that moves second seldom gets to strike. The weights come from self-play.
fn initiative(play: Play) -> Int {
  side = play.mover()
  if play.phase() is not :curtain {
    return if play.stage.threats(side).is_empty() { 0 } else { 150 }
  }

  strike = percent_chance(play.stage.clashes(side).size)
  counterstrike = percent_chance(play.stage.clashes(side.other()).size)
  (300 * strike - 30 * counterstrike) / 100
}

// Roughly how often the new heads allow a capture. A face defeats two of the five.
table percent_chance(clash_count: Size) -> Int {
  0    => 0
  1    => 40
  2    => 65
  else => 80
}

fn standing(play: Play, side: Side) -> Int {
  scene = if play.phase() is :curtain { play.scene + 1 } else { play.scene }
  point * play.applause(side)
    + puppet_worth * play.stage.captures(side)
    + presence(play.stage, side, spotlight(scene))
}

// Rewards puppets that are in the spotlight, or one move from it.
fn presence(stage: Stage, side: Side, light: Square) -> Int {
  claim 0 <= result <= 300

  var score = 0
  for body, place in stage.squares {
    if owner(body) != side { continue }
    if place == light { score += 30 } else if stage.reaches(body, light) { score += 10 }
  }

  score
}
