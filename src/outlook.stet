// Works out the best result that you can be sure of as a scene ends. The rival's search estimates,
// and prefers an early win, but this one plays the scene out and counts only how it ends.
import ./play { Move, Play, play_after, spotlight }

// More than anyone can lead by, even with every spotlight and every capture.
const decisive = 100

// `lead` is your applause minus the rival's, in a play that isn't over.
pub type Outlook = win | draw | loss | lead(Int)

// Higher is better for you. Only the last scene can end in a draw, and only the others in a lead,
// so those two are never compared.
pub table merit(outlook: Outlook) -> Int {
  :win        => decisive
  :draw       => 0
  :loss       => -decisive
  :lead(lead) => lead
}

pub fn outlook_of(play: Play, move: Move) -> Outlook {
  proved require play.is_legal(move)

  play_out(play_after(play, move), -decisive, decisive)
}

// How the scene ends if both sides do their best, by an alpha-beta search. A result whose merit
// isn't between `low` and `high` is only a bound.
fn play_out(play: Play, low: Int, high: Int) -> Outlook {
  decreases 32 - play.moves_made

  :turn(side) = play.phase() else return result_of(play)
  var best: Outlook = if side == :you { :loss } else { :win }
  for move in play.moves().sorted_by(move => search_order(play, move)) {
    next = play_after(play, move)
    if side == :you {
      found = play_out(next, max(low, merit(best)), high)
      if merit(found) > merit(best) { best = found }
      if merit(best) >= high { break }
    } else {
      found = play_out(next, low, min(high, merit(best)))
      if merit(found) < merit(best) { best = found }
      if merit(best) <= low { break }
    }
  }

  best
}

// Moves that earn or keep applause are tried first, since they most often settle the matter. On the
// hardest stages, that makes the search ten times as fast.
fn search_order(play: Play, move: Move) -> Int {
  :step(step) = move else return 2
  if play.stage.occupant(step.to) is not none { return 0 }
  if step.to == spotlight(play.scene) { 1 } else { 3 }
}

fn result_of(play: Play) -> Outlook {
  :over(ending) = play.phase() else return :lead(play.applause(:you) - play.applause(:rival))
  match ending {
    :rout(winner) | :more_applause(winner) => if winner == :you { :win } else { :loss }
    :draw => :draw
  }
}
