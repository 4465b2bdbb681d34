// The record of a play, in the words that the player sees as each thing happens.
import ./grid
import ./play { Ending, Move, Play, spotlight }
import ./props { Side, body_count, gait, owner }
import ./stage { Stage }
import ./view { face_name }

fn side_name(side: Side) -> Str {
  if side == :you { "You" } else { "Rival" }
}

// Such as "c1-c3", "c1xc5" or "wait", for a move that hasn't been made yet.
pub fn notation(stage: Stage, move: Move) -> Text {
  proved require if move is :step(step) { stage.squares[step.body] is not none }

  :step(step) = move else return "wait"
  from = stage.squares[step.body] else panic("only a puppet on stage can move")
  "{grid.name(from)}{if stage.occupant(step.to) is none { "-" } else { "x" }}{grid.name(step.to)}"
}

// Such as "KING slides c1-c3", for a move that hasn't been made yet.
pub fn describe_move(stage: Stage, move: Move) -> Text {
  proved require if move is :step(step) { stage.squares[step.body] is not none }

  :step(step) = move else return "wait"
  action = "{face_name(stage, step.body)} {gait(step.body).name} {notation(stage, move)}"
  victim = stage.occupant(step.to) else return action
  "{action} and captures the {face_name(stage, victim)}"
}

// Each puppet of a side whose face has changed, such as "c3 KING to FOOL".
pub fn describe_swaps(before: Stage, after: Stage, side: Side) -> Text {
  var changes = List<Text>()
  for body in 0..body_count {
    square = after.squares[body] else continue
    if owner(body) == side and before.heads[body].face != after.heads[body].face {
      changes.push("{grid.name(square)} {face_name(before, body)} to {face_name(after, body)}")
    }
  }

  if changes.is_empty() { "no change" } else { changes.join(", ") }
}

table describe_ending(ending: Ending) -> Str {
  :rout(:you)            => "You win: the rival has lost three puppets."
  :rout(:rival)          => "The rival wins: you have lost three puppets."
  :more_applause(:you)   => "You win on applause."
  :more_applause(:rival) => "The rival wins on applause."
  :draw                  => "It's a draw."
}

// Such as " 13.", for the move that's about to be made.
pub fn move_number(play: Play) -> Text { "{play.moves_made + 1}.".pad_start(4) }

// The lines for a move, and for the curtain or the ending that it brought about.
pub fn move_lines(before: Play, move: Move, after: Play) -> List<Text> {
  proved require before.is_legal(move)

  mover = "{side_name(before.mover())}:".pad_end(6)
  var lines: List<Text> = ["{move_number(before)} {mover} {describe_move(before.stage, move)}"]
  if after.moves_left_in_scene() == 0 { lines.push("     {curtain_line(after)}") }
  if after.phase() is :over(ending) { lines.push("{describe_ending(ending)} {view.score(after)}") }
  lines
}

// The news that a move was undone, which the record doesn't keep.
pub fn take_back_line(before: Play, move: Move) -> Text {
  proved require before.is_legal(move)

  "Took back move {before.moves_made + 1}: {notation(before.stage, move)}."
}

fn curtain_line(play: Play) -> Text {
  holder = match play.side_in_spotlight() {
    some(:you) => "You hold"
    some(:rival) => "The rival holds"
    none => "Nobody holds"
  }

  "Curtain. {holder} the spotlight on {grid.name(spotlight(play.scene))}."
}

// The lines for the rise of the curtain, which show both sides' swaps.
pub fn scene_lines(before: Stage, after: Play) -> List<Text> {
  [
    "Scene {after.scene}",
    "     Your heads:    {describe_swaps(before, after.stage, :you)}",
    "     Rival's heads: {describe_swaps(before, after.stage, :rival)}",
  ]
}
