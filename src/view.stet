// Draws the stage as lines of text. Your puppets are in capitals, and the rival's aren't.
import ./grid { Square }
import ./play { Play, scene_count, spotlight }
import ./props { Body, Face, Side, gait }
import ./stage { Clash, Stage }

const screen_width = 80
const cell_width = 6  // This fits "granny" and "slides".

// A column is a bar, and then a cell between the two edges that mark the spotlight.
const column_width = "|**".size + cell_width
const no_rank = "  "  // This is as wide as a rank's number and the space after it.

// The reminders start beside the top rank, just below the top border.
const first_reminder_row = 1

const border: Text = across_columns(_ => "+".pad_end(column_width, '-')) + "+"
const column_letters: Text = across_columns(centered_letter).trim_end()

pub fn in_case_of(side: Side, word: Str) -> Text {
  if side == :you { word.upper_ascii() } else { word }
}

pub fn face_name(stage: Stage, body: Body) -> Text {
  in_case_of(stage.holder(body), stage.heads[body].face.name)
}

// Such as "KING c1".
pub fn puppet_name(stage: Stage, body: Body) -> Text {
  place = stage.squares[body].map(grid.name) else "in the box"
  "{face_name(stage, body)} {place}"
}

pub fn score(play: Play) -> Text {
  "Applause: you {play.applause(:you)}, rival {play.applause(:rival)}."
}

// The stage, with a reminder of the rules beside it, and both prop boxes.
pub fn picture(play: Play) -> List<Text> {
  var lines = board(play)
  for at, reminder in reminders(play) {
    edit row = lines[first_reminder_row + at]
    row = "{row}  {reminder}".trim_end()
  }

  lines + [prop_box("Rival's box", play.stage, :rival), prop_box("Your box", play.stage, :you)]
}

fn board(play: Play) -> List<Text> {
  var lines: List<Text> = [border]
  for rank in reverse 0..grid.width {
    var upper = "{rank + 1} |", lower = "{no_rank}|"
    for file in 0..grid.width {
      square = rank * grid.width + file
      (head, body) = cell(play.stage, square)
      edge = if square == spotlight(play.scene) { "*" } else { " " }
      upper.add("{edge}{head.pad_end(cell_width)}{edge}|")
      lower.add("{edge}{body.pad_end(cell_width)}{edge}|")
    }

    lines += [upper, lower, border]
  }

  // The letters go underneath, where a short terminal still shows them.
  lines + [column_letters]
}

// A row with no rank's number, and a piece for each square of the first rank.
fn across_columns(piece: fn(Square) -> Text) -> Text {
  "{no_rank}{List.filled_by(grid.width, file => piece(file)).join("")}"
}

fn centered_letter(square: Square) -> Text {
  indent = " ".repeat(column_width / 2)
  "{indent}{grid.file_letter(square)}".pad_end(column_width)
}

fn cell(stage: Stage, square: Square) -> (Text, Text) {
  body = stage.occupant(square) else return ("", "")
  (face_name(stage, body), in_case_of(stage.holder(body), gait(body).name))
}

pub fn circle() -> List<Text> {
  Face.all.map(face => {
    prey = face.prey().map(other => other.name).join(", ")
    "{face.name.pad_end(cell_width)} beats {prey}"
  })
}

// The later scene goes by its number, since behind the curtain "next" means the one that's drawn.
fn reminders(play: Play) -> List<Text> {
  var lines = circle() + ["", "YOURS are in capitals.", ""]
  lines.push("* Spotlight: {grid.name(spotlight(play.scene))}")
  if play.scene < scene_count {
    lines.push("  In scene {play.scene + 1}: {grid.name(spotlight(play.scene + 1))}")
  }

  lines
}

fn prop_box(title: Str, stage: Stage, side: Side) -> Text {
  bodies = stage.boxed(side)
  if bodies.is_empty() { return "{title}: empty" }
  heads = bodies.map(body => face_name(stage, body)).join(", ")
  "{title}: heads {heads}; bodies {bodies.map(body => gait(body).noun).join(", ")}"
}

pub fn threats(stage: Stage) -> List<Text> {
  [
    clash_line("You threaten", stage, stage.threats(:you)),
    clash_line("Rival threatens", stage, stage.threats(:rival)),
  ]
}

// What matters behind the curtain, where any puppet in reach may turn out to be under threat.
pub fn exposure(stage: Stage) -> List<Text> {
  [
    clash_line("In your reach", stage, stage.clashes(:you)),
    clash_line("In the rival's reach", stage, stage.clashes(:rival)),
  ]
}

// Every head that you hold, and where it is.
pub fn your_heads(stage: Stage) -> Text {
  "Your heads: {stage.held_by(:you).map(body => puppet_name(stage, body)).join(", ")}"
}

// A line for each of your puppets, with the squares that it may go to. An x marks a capture.
pub fn your_moves(stage: Stage) -> List<Text> {
  stage.steps(:you).chunks_by(step => step.body).map(steps => {
    squares = steps.map(step => {
      "{if stage.occupant(step.to) is none { "" } else { "x" }}{grid.name(step.to)}"
    })

    "{puppet_name(stage, steps[0].body)} {gait(steps[0].body).name} to {squares.join(" ")}"
  })
}

fn clash_line(title: Str, stage: Stage, clashes: [Clash]) -> Text {
  if clashes.is_empty() { return "{title}: nothing" }
  pairs = clashes.map(clash => {
    "{puppet_name(stage, clash.attacker)} > {puppet_name(stage, clash.target)}"
  })

  "{title}: {pairs.join(", ")}"
}

// Breaks a long list after its commas, and indents the rest below it.
pub fn wrap(line: Str) -> List<Text> {
  if line.size <= screen_width { return [line] }
  indent = " ".repeat(line.size - line.trim_start().size + 4)
  var lines = List<Text>(), current = ""
  for item in line.split_text(", ") {
    if current.is_empty() {
      current.add(item)
    } else if "{current}, {item},".size <= screen_width {
      current.add(", {item}")
    } else {
      lines.push("{current},")
      current = "{indent}{item}"
    }
  }

  lines + [current]
}
