// Works out the best result that you can be sure of as a scene ends. The rival's search estimates,
// and prefers an early win, but this one plays the scene out and counts only how it ends.
import ./play { Move, Play, play_after, spotlight }

// More than anyone can lead by, even with every spotlight and every capture.
const decisive = 100

// Your applause minus the rival's, in a play that isn't over.
pub type Lead = Int where -decisive < it < decisive

pub type Outlook = win | draw | loss | lead(Lead)

// Higher is better for you. Only the last scene can end in a draw, and only the others in a lead,
// so those two are never compared.
pub table merit(outlook: Outlook) -> Int {
  :win        => decisive
  :draw       => 0
  :loss       => -decisive
  :lead(lead) => lead
}

// A win is best and a loss is worst, and a larger lead is better.
claim every other: Outlook {
  (other is :win or merit(other) < merit(:win)) and (other is :loss or merit(other) > merit(:loss))
}

claim every a: Lead, b: Lead { (merit(:lead(a)) < merit(:lead(b))) == (a < b) }

pub fn outlook_of(play: Play, move: Move) -> Outlook {
  proved require play.is_legal(move)
  claim is_outlook_of(play, move, result)

  play_out(play_after(play, move), -decisive, decisive)
}

// After the move, you can be sure of this result and of nothing better.
pub spec fn is_outlook_of(play: Play, move: Move, outlook: Outlook) -> Bool {
  play.is_legal(move) and is_possible_in(play.scene, outlook) and every goal: Outlook {
    can_be_sure_of(play_after(play, move), goal) == (merit(goal) <= merit(outlook))
  }
}

pub spec fn is_possible_in(scene: Int, outlook: Outlook) -> Bool {
  if scene == 7 { outlook is not :lead(_) } else { outlook is not :draw }
}

// You have a way to end the scene at least this well, however the rival plays.
pub spec fn can_be_sure_of(play: Play, goal: Outlook) -> Bool {
  claim if goal is :loss { result }
  decreases 32 - play.moves_made

  prove if play.phase() is :turn(_) and goal is :loss {
    can_be_sure_of(play_after(play, :wait), goal)
  }

  match play.phase() {
    :turn(:you) => any move: Move {
      play.is_legal(move) and can_be_sure_of(play_after(play, move), goal)
    }
    :turn(:rival) => every move: Move {
      if play.is_legal(move) { can_be_sure_of(play_after(play, move), goal) }
    }
    else => merit(result_of(play)) >= merit(goal)
  }
}

// The move gives up nothing that you could be sure of before it.
pub spec fn is_best(play: Play, move: Move) -> Bool {
  play.is_legal(move) and every goal: Outlook {
    if can_be_sure_of(play, goal) { can_be_sure_of(play_after(play, move), goal) }
  }
}

// An outlook is a promise. Make the move, and then any best move at each turn, and the scene ends
// at least that well whatever the rival does.
pub proof fn outlook_is_a_promise(play: Play, move: Move, outlook: Outlook) {
  require is_outlook_of(play, move, outlook)

  claim best_moves_achieve(play_after(play, move), outlook)

  best_moves_achieve_what_is_sure(play_after(play, move), outlook)
}

spec fn best_moves_achieve(play: Play, goal: Outlook) -> Bool {
  decreases 32 - play.moves_made

  :turn(side) = play.phase() else return merit(result_of(play)) >= merit(goal)
  every move in play.moves() {
    if side == :rival or is_best(play, move) { best_moves_achieve(play_after(play, move), goal) }
  }
}

proof fn best_moves_achieve_what_is_sure(play: Play, goal: Outlook) {
  claim if can_be_sure_of(play, goal) { best_moves_achieve(play, goal) }
  decreases 32 - play.moves_made

  prove every move in play.moves() {
    next = play_after(play, move)
    if can_be_sure_of(next, goal) { best_moves_achieve(next, goal) }
  } by {
    best_moves_achieve_what_is_sure(play_after(play, move), goal)
  }
}

// How the scene ends if both sides do their best, by an alpha-beta search. A result whose merit
// isn't between `low` and `high` is only a bound.
fn play_out(play: Play, low: Int, high: Int) -> Outlook {
  claim terminates
  claim is_possible_in(play.scene, result)
  claim every goal: Outlook {
    if low < merit(goal) <= high { can_be_sure_of(play, goal) == (merit(goal) <= merit(result)) }
  }

  decreases 32 - play.moves_made

  :turn(side) = play.phase() else return result_of(play)
  var best: Outlook = if side == :you { :loss } else { :win }
  moves = play.moves().sorted_by(move => search_order(play, move))
  for done, move in moves {
    invariant is_possible_in(play.scene, best)
    invariant every goal: Outlook {
      if low < merit(goal) <= high {
        (merit(goal) <= merit(best))
          == if side == :you {
            goal is :loss
              or any tried in moves[..done] { can_be_sure_of(play_after(play, tried), goal) }
          } else {
            every tried in moves[..done] { can_be_sure_of(play_after(play, tried), goal) }
          }
      }
    }

    next = play_after(play, move)
    if side == :you {
      found = play_out(next, max(low, merit(best)), high)
      if merit(found) > merit(best) { best = found }
      if merit(best) >= high { break }
    } else {
      found = play_out(next, low, min(high, merit(best)))
      if merit(found) < merit(best) { best = found }
      if merit(best) <= low { break }
    }
  }

  best
}

// Moves that earn or keep applause are tried first, since they most often settle the matter. On the
// hardest stages, that makes the search ten times as fast.
fn search_order(play: Play, move: Move) -> Int {
  :step(step) = move else return 2
  if play.stage.occupant(step.to) is not none { return 0 }
  if step.to == spotlight(play.scene) { 1 } else { 3 }
}

fn result_of(play: Play) -> Outlook {
  claim match result {
    :win => play.phase() is :over(:rout(:you) | :more_applause(:you))
    :loss => play.phase() is :over(:rout(:rival) | :more_applause(:rival))
    :draw => play.phase() is :over(:draw)
    :lead(lead) =>
      play.phase() is not :over(_) and play.applause(:you) == play.applause(:rival) + lead
  }

  :over(ending) = play.phase() else return :lead(play.applause(:you) - play.applause(:rival))
  match ending {
    :rout(winner) | :more_applause(winner) => if winner == :you { :win } else { :loss }
    :draw => :draw
  }
}
