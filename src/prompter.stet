// Advises you on your moves and your heads, and gives notes afterward. It's given only what you can
// see.
import ./odds
import ./outlook { Outlook, can_be_sure_of, is_best, is_outlook_of, merit, outlook_of }
import ./play { Move, Play, play_after }
import ./props { Face, Side, defeats }
import ./record
import ./stage { Stage }
import ./view

// A line of a hint: the moves that share an outlook.
pub data Tier { outlook: Outlook, moves: List<Move> }

// Your legal moves by their outlooks, best first.
fn tiers(play: Play) -> List<Tier> {
  proved require play.phase() == :turn(:you)
  claim is_ranking(play, result)

  var found = List<Tier>()
  moves = play.moves()
  for done, move in moves {
    invariant every tier in found { is_true_of(play, tier) }
    invariant every other in moves[..done] {
      any tier in found { tier.moves.has(other) }
    }

    invariant every a in 0..found.size {
      every b in 0..a { merit(found[a].outlook) != merit(found[b].outlook) }
    }

    outlook = outlook_of(play, move)
    if found.find_where(tier => tier.outlook == outlook) is some(at) {
      found[at].moves.push(move)
    } else {
      found.push(Tier { outlook, moves: [move] })
    }
  }

  found.sorted_by(tier => -merit(tier.outlook))
}

// Every legal move is there under its own outlook, and each tier is worse than those above it.
spec fn is_ranking(play: Play, tiers: [Tier]) -> Bool {
  tiers.size >= 1
    and every tier in tiers { is_true_of(play, tier) }
    and every move: Move {
      if play.is_legal(move) {
        any tier in tiers { tier.moves.has(move) }
      }
    }
    and every a in 0..tiers.size {
      every b in 0..a { merit(tiers[b].outlook) > merit(tiers[a].outlook) }
    }
}

// The top line has just the moves that keep an outlook's promise.
pub proof fn top_line_has_the_best_moves(play: Play, tiers: [Tier], move: Move) {
  require play.phase() == :turn(:you) and is_ranking(play, tiers)

  claim tiers[0].moves.has(move) == is_best(play, move)

  top = tiers[0]
  prove is_outlook_of(play, top.moves[0], top.outlook)
  prove every other: Move, goal: Outlook {
    if play.is_legal(other) and can_be_sure_of(play_after(play, other), goal) {
      merit(goal) <= merit(top.outlook)
    }
  }
}

spec fn is_true_of(play: Play, tier: Tier) -> Bool {
  tier.moves.size >= 1 and every move in tier.moves { is_outlook_of(play, move, tier.outlook) }
}

fn describe(outlook: Outlook) -> Text {
  match outlook {
    :win => "win"
    :draw => "draw"
    :loss => "loss"
    :lead(lead) => if lead > 0 { "+{lead}" } else { "{lead}" }
  }
}

// The moves go by their squares, whether or not they capture. "wait" sorts after every square.
fn list_moves(stage: Stage, moves: [Move]) -> Text {
  proved require every move in moves {
    if move is :step(step) { stage.squares[step.body] is not none }
  }

  var names = List<Text>()
  for move in moves { names.push(record.notation(stage, move)) }
  names.sorted_by(name => name.replace("x", "-")).join(", ")
}

pub fn hint_on_moves(play: Play) -> List<Text> {
  proved require play.phase() == :turn(:you)

  var lines: List<Text> = ["Outlooks for scene {play.scene}:"]
  for tier in tiers(play) {
    lines.push("  {describe(tier.outlook)}: {list_moves(play.stage, tier.moves)}")
  }

  lines
}

pub fn hint_on_heads(stage: Stage) -> List<Text> {
  (yours, rivals) = (faces_held(stage, :you), faces_held(stage, :rival))
  var lines: List<Text> = ["The rival holds: {rivals.map(face => face.name).join(", ")}"]
  for face in Face.all.filter(face => yours.has(face)) {
    wins = rivals.count(other => defeats(face, other))
    losses = rivals.count(other => defeats(other, face))
    lines.push("  {view.in_case_of(:you, face.name)} beats {wins} and loses to {losses}")
  }

  (you, rival) = (odds.threat_chance(stage, :you), odds.threat_chance(stage, :rival))
  lines + ["Chance of a threat as the curtain rises: you {you}%, rival {rival}%."]
}

// They go in the order of the circle, and twins are both listed.
fn faces_held(stage: Stage, side: Side) -> List<Face> {
  stage.held_by(side).map(body => stage.heads[body].face).sorted_by(face => Int(face))
}

// A move that you made, and the play that you made it in. It's only judged if you ask for notes.
pub type Turn { pub readonly play: Play, pub readonly move: Move }
  claim @play.phase() == :turn(:you) and @play.is_legal(@move)

pub fn Turn.new(play: Play, move: Move) -> Turn {
  proved require play.phase() == :turn(:you) and play.is_legal(move)

  Turn { play, move }
}

pub fn notes(turns: [Turn]) -> List<Text> {
  // There's a line for each move that gave something up, below the first.
  claim result.size == 1 + turns.count(turn => not is_best(turn.play, turn.move))

  lines = turns.filter_map(note_on)
  if lines.is_empty() { ["No notes."] } else { [Text("Notes on your moves:")] + lines }
}

fn note_on(turn: Turn) -> Text? {
  claim (result is none) == is_best(turn.play, turn.move)

  Turn { play, move } = turn
  ranking = tiers(play)
  proof top_line_has_the_best_moves(play, ranking, move)
  (outlook, best) = (outlook_of(play, move), ranking[0])
  if outlook == best.outlook { return none }
  made = "{record.move_number(play)} {record.notation(play.stage, move)} ({describe(outlook)})"
  "{made}. Best ({describe(best.outlook)}): {list_moves(play.stage, best.moves)}"
}
