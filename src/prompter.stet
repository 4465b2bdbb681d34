// Advises you on your moves and your heads, and gives notes afterward. It's given only what you can
// see.
import ./odds
import ./outlook { Outlook, merit, outlook_of }
import ./play { Move, Play }
import ./props { Face, Side, defeats }
import ./record
import ./stage { Stage }
import ./view

// A line of a hint: the moves that share an outlook.
data Tier { outlook: Outlook, moves: List<Move> }

// Your legal moves by their outlooks, best first.
fn tiers(play: Play) -> List<Tier> {
  var found = List<Tier>()
  for move in play.moves() {
    outlook = outlook_of(play, move)
    if found.find_where(tier => tier.outlook == outlook) is some(at) {
      found[at].moves.push(move)
    } else {
      found.push(Tier { outlook, moves: [move] })
    }
  }

  found.sorted_by(tier => -merit(tier.outlook))
}

fn describe(outlook: Outlook) -> Text {
  match outlook {
    :win => "win"
    :draw => "draw"
    :loss => "loss"
    :lead(lead) => if lead > 0 { "+{lead}" } else { "{lead}" }
  }
}

// The moves go by their squares, whether or not they capture. "wait" sorts after every square.
fn list_moves(stage: Stage, moves: [Move]) -> Text {
  names = moves.map(move => record.notation(stage, move))
  names.sorted_by(name => name.replace("x", "-")).join(", ")
}

pub fn hint_on_moves(play: Play) -> List<Text> {
  var lines: List<Text> = ["Outlooks for scene {play.scene}:"]
  for tier in tiers(play) {
    lines.push("  {describe(tier.outlook)}: {list_moves(play.stage, tier.moves)}")
  }

  lines
}

pub fn hint_on_heads(stage: Stage) -> List<Text> {
  (yours, rivals) = (faces_held(stage, :you), faces_held(stage, :rival))
  var lines: List<Text> = ["The rival holds: {rivals.map(face => face.name).join(", ")}"]
  for face in Face.all.filter(face => yours.has(face)) {
    wins = rivals.count(other => defeats(face, other))
    losses = rivals.count(other => defeats(other, face))
    lines.push("  {view.in_case_of(:you, face.name)} beats {wins} and loses to {losses}")
  }

  (you, rival) = (odds.threat_chance(stage, :you), odds.threat_chance(stage, :rival))
  lines + ["Chance of a threat as the curtain rises: you {you}%, rival {rival}%."]
}

// They go in the order of the circle, and twins are both listed.
fn faces_held(stage: Stage, side: Side) -> List<Face> {
  stage.held_by(side).map(body => stage.heads[body].face).sorted_by(face => Int(face))
}

// A move that you made, and the play that you made it in. It's only judged if you ask for notes.
pub type Turn { pub readonly play: Play, pub readonly move: Move }
  claim @play.phase() == :turn(:you) and @play.is_legal(@move)

pub fn Turn.new(play: Play, move: Move) -> Turn {
  proved require play.phase() == :turn(:you) and play.is_legal(move)

  Turn { play, move }
}

pub fn notes(turns: [Turn]) -> List<Text> {
  lines = turns.filter_map(note_on)
  if lines.is_empty() { ["No notes."] } else { [Text("Notes on your moves:")] + lines }
}

fn note_on(turn: Turn) -> Text? {
  Turn { play, move } = turn
  (outlook, best) = (outlook_of(play, move), tiers(play)[0])
  if outlook == best.outlook { return none }
  made = "{record.move_number(play)} {record.notation(play.stage, move)} ({describe(outlook)})"
  "{made}. Best ({describe(best.outlook)}): {list_moves(play.stage, best.moves)}"
}
