// What someone who only reads the screen can work out. It uses none of the game's code.

// The words are as they're printed, so yours are in capitals.
pub data Puppet { face: Text, gait: Text, file: Int, rank: Int }

pub fn Puppet.is_yours(self) -> Bool { @face == @face.upper_ascii() }

pub fn Puppet.square(self) -> Text { "{"abcde"[@file..@file + 1]}{@rank + 1}" }

fn Puppet.name(self) -> Text { "{@face} {@square()}" }

// The rows from the one that has this rank's number on.
pub fn from_rank(screen: [Text], number: Int) -> List<Text> {
  row = screen.find_where(line => line.starts_with("{number} |")) else panic("no such rank")
  copy screen[row..]
}

// The rows above the prop boxes, which have the stage and the reminders beside it.
pub fn above_boxes(screen: [Text]) -> List<Text> {
  row = screen.find_where(line => line.starts_with("Rival's box: ")) else panic("there's no box")
  copy screen[..row]
}

// Where a file's cell starts in a row. That's the edge where a spotlight has its first star.
pub fn cell_start(file: Int) -> Int { "5 |".size + file * "*granny*|".size }

fn word_in(row: Str, file: Int) -> Text {
  row[cell_start(file) + "*".size..].first_bytes("granny".size).trim()
}

// A row of the stage, without the reminder beside it.
pub fn without_reminder(row: Str) -> Text { row.first_bytes(cell_start(5)) }

// The puppets in the picture, from a1 to e5.
pub fn puppets(screen: [Text]) -> List<Puppet> {
  var found = List<Puppet>()
  for rank in 0..5 {
    [heads, bodies, ..] = from_rank(screen, rank + 1) else panic("a rank has two rows")
    for file in 0..5 {
      (face, gait) = (word_in(heads, file), word_in(bodies, file))
      if not face.is_empty() { found.push(Puppet { face, gait, file, rank }) }
    }
  }

  found
}

fn reaches(cast: [Puppet], attacker: Puppet, target: Puppet) -> Bool {
  right = target.file - attacker.file
  up = target.rank - attacker.rank
  match attacker.gait.lower_ascii() {
    "walks" => right * right + up * up <= 2
    "hops" => right * right + up * up == 5
    else => right * up == 0 and not cast.any(other => {
      distance = (other.file - attacker.file).abs() + (other.rank - attacker.rank).abs()
      rest = (target.file - other.file).abs() + (target.rank - other.rank).abs()
      distance > 0 and rest > 0 and distance + rest == right.abs() + up.abs()
    })
  }
}

fn beats(attacker: Puppet, target: Puppet) -> Bool {
  after = "king wolf granny fool devil king wolf".cut_text(attacker.face.lower_ascii()).1
  (after else panic("no such face")).words().list()[..2].has(target.face.lower_ascii())
}

// Such as "FOOL a2 > king b3", for each enemy in reach that `counts`.
fn pairs(screen: [Text], yours: Bool, counts: fn(Puppet, Puppet) -> Bool) -> List<Text> {
  cast = puppets(screen)
  var found = List<Text>()
  for attacker in cast.filter(puppet => puppet.is_yours() == yours) {
    for target in cast.filter(puppet => puppet.is_yours() != yours) {
      if reaches(cast, attacker, target) and counts(attacker, target) {
        found.push("{attacker.name()} > {target.name()}")
      }
    }
  }

  found.sorted()
}

pub fn captures(screen: [Text], yours: Bool) -> List<Text> { pairs(screen, yours, beats) }

pub fn in_reach(screen: [Text], yours: Bool) -> List<Text> { pairs(screen, yours, (_, _) => true) }

// The number after the word "scene" in a line.
fn scene_named(line: Str) -> Int? {
  lower = line.lower_ascii()
  (try lower.cut_text("scene ").1).first_bytes(1).to_int()
}

// The scene and the square of each spotlight that's named beside the picture. Unless a note has a
// number, the status line tells which scene it means. Behind the curtain, that's the next one.
pub fn spotlights(screen: [Text]) -> List<(Int, Text)> {
  status = screen.last_where(line => line.contains("Applause")) else panic("no status line")
  scene = scene_named(status) else panic("the status names no scene")
  next = if status.contains("sealed") { scene } else { scene + 1 }
  above_boxes(screen).filter_map(line => {
    (label, some(square)) = line.cut_text(": ") else return none
    implied = if label.lower_ascii().contains("next") { next } else { scene }
    (scene_named(label) else implied, Text(square))
  })
}

// The items of the one line that has this title, sorted.
pub fn listed(screen: [Text], title: Str) -> List<Text> {
  [items] = screen.filter_map(line => line.strip_prefix("{title}: ").map(rest => Text(rest)))
    else panic("expected one such line")
  if items == "nothing" { [] } else { items.split_text(", ").map(item => Text(item)).sorted() }
}

fn position(cast: [Puppet], square: Str) -> Int {
  cast.find_where(puppet => puppet.square() == square) else panic("nobody is there")
}

// The puppets, from a1 to e5, after acting out some lines of the record.
pub fn act_out(before: [Puppet], record: [Text]) -> List<Puppet> {
  var cast = copy before
  for line in record {
    (title, some(event)) = line.cut_text(": ") else continue
    if title.ends_with("heads") {
      change_heads(edit cast, event.trim(), yours: title.contains("Your"))
    } else if title.ends_with(". You") or title.ends_with(". Rival") {
      make_move(edit cast, event.trim(), yours: title.ends_with("You"))
    }
  }

  cast.sorted_by(puppet => (puppet.rank, puppet.file))
}

fn change_heads(edit cast: List<Puppet>, changes: Str, yours: Bool) {
  if changes == "no change" { return }
  for change in changes.split_text(", ") {
    [square, was, "to", now] = change.words().list() else panic("not a change of head")
    edit puppet = cast[position(cast, square)]
    expect puppet.face == was and puppet.is_yours() == yours
    puppet.face = now
  }
}

fn make_move(edit cast: List<Puppet>, move: Str, yours: Bool) {
  if move == "wait" { return }
  [face, gait, path, ..] = move.words().list() else panic("not a move")
  mover = cast.remove(position(cast, path[..2]))
  expect mover.face == face and mover.gait.lower_ascii() == gait and mover.is_yours() == yours
  if path[2] == 'x' {
    victim = cast.remove(position(cast, path[3..]))
    expect beats(mover, victim) and move.ends_with("captures the {victim.face}")
  }

  cast.push(Puppet { ..mover, file: Int(path[3] - 'a'), rank: Int(path[4] - '1') })
}
