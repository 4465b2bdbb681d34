// Chooses a side's swaps behind the curtain. Both sides choose at once, as in rock, paper,
// scissors, so any fixed choice could be exploited. This plays candidates of its own against
// guesses at the other side's, works out how often to use each, and then draws one.
import random { Rng }
import ./play { Play }
import ./props { Face, Side }
import ./search
import ./stage { Stage, Swap }

// Enough for the mix to settle within a few percent, for the numbers of candidates that are used.
const rounds = 1000

// Far more than any level weighs. With a limit, the totals of the payoffs are proved not to
// overflow.
const max_breadth = 1000

// Weighs up to `breadth` arrangements for each side, by looking `depth` moves into the next scene.
pub fn choose_swaps(play: Play, side: Side, breadth: Int, depth: Int, edit rng: Rng) -> List<Swap> {
  require breadth >= 1
  proved require play.phase() is :curtain and depth >= 0 and breadth <= max_breadth
  claim result.all(swap => play.stage.may_swap(side, swap))
  claim terminates

  own = candidates(play.stage, side, breadth, edit rng)
  guesses = candidates(play.stage, side.other(), breadth, edit rng)
  var payoffs = List<List<Int>>()
  for mine in own {
    invariant every row in payoffs { is_row_of_payoffs(row, guesses.size) }

    var row = List<Int>()
    for theirs in guesses {
      invariant every payoff in row { is_sum_of(payoff, 1) }

      var next = copy play
      if side == :you { next.raise_curtain(mine, theirs) } else { next.raise_curtain(theirs, mine) }
      row.push(search.worth(next, side, depth))
    }

    payoffs.push(row)
  }

  own[best_responses(payoffs)[rng.below(rounds)]]
}

// Changing nothing, and random arrangements that each put different faces on stage.
fn candidates(stage: Stage, side: Side, breadth: Int, edit rng: Rng) -> List<List<Swap>> {
  claim 1 <= result.size <= max(breadth, 1)
  claim every swaps in result { swaps.all(swap => stage.may_swap(side, swap)) }

  var found: List<List<Swap>> = [[]], seen = Set.of([faces_on_stage(stage)])
  for _ in 1..breadth {
    swaps = random_swaps(stage, side, edit rng)
    var rehearsal = copy stage
    rehearsal.rearrange(side, swaps)
    faces = faces_on_stage(rehearsal)
    if seen.has(faces) { continue }
    seen.add(faces)
    found.push(swaps)
  }

  found
}

fn faces_on_stage(stage: Stage) -> List<Face> {
  var faces = List<Face>()
  for body, place in stage.squares {
    if place is not none { faces.push(stage.heads[body].face) }
  }

  faces
}

// The swaps of a Fisher-Yates shuffle of all the heads that a side holds. What it gives depends on
// how they lie, which is why box_order.stet puts your box in order first.
fn random_swaps(stage: Stage, side: Side, edit rng: Rng) -> List<Swap> {
  claim result.all(swap => stage.may_swap(side, swap))

  held = stage.held_by(side)
  var swaps = List<Swap>()
  for at, body in held { swaps.push(Swap { a: body, b: held[rng.below(at + 1)] }) }
  swaps
}

// Solves a zero-sum game by fictitious play: in each round, each player makes the best reply to all
// that the other has played so far. Returns the row that was played in each round, and a random one
// of those is close to the best mixed strategy.
fn best_responses(payoffs: [List<Int>]) -> List<Int> {
  proved require payoffs.size >= 1 and 1 <= payoffs[0].size <= max_breadth
  proved require every row in payoffs { is_row_of_payoffs(row, payoffs[0].size) }
  claim never panics
  claim result.size == rounds and every row in result { 0 <= row < payoffs.size }

  var row_totals = payoffs.map(row => row.sum()), column_totals = payoffs[0].map(_ => 0)
  var played = List<Int>()
  for round in 0..rounds {
    invariant every total in column_totals { is_sum_of(total, round) }
    invariant every total in row_totals { is_sum_of(total, max_breadth + round) }

    row = row_totals.find_max_by(total => total) else panic("there's a row")
    played.push(row)
    for column, payoff in payoffs[row] {
      invariant every at, total in column_totals {
        is_sum_of(total, if at < column { round + 1 } else { round })
      }

      column_totals[column] += payoff
    }

    reply = column_totals.find_min_by(total => total) else panic("there's a column")
    for at, edit total in row_totals {
      invariant every other, sum in row_totals {
        is_sum_of(sum, max_breadth + if other < at { round + 1 } else { round })
      }

      total += payoffs[at][reply]
    }
  }

  played
}

// Whether that many payoffs could add up to this total.
spec fn is_sum_of(total: Int, count: Int) -> Bool {
  -count * search.infinity <= total <= count * search.infinity
}

spec fn is_row_of_payoffs(row: [Int], size: Int) -> Bool {
  row.size == size and every payoff in row { is_sum_of(payoff, 1) }
}
