// Reads what the player types.
import ./grid { Square }
import ./props { Face }

// A head is named by the square where it's worn, or by its face.
pub type HeadName = square(Square) | face(Face)

pub type Topic = moves | stage | record | hint | notes | rules | help

pub type Command =
  | step(from: Square, to: Square)
  | wait
  | swap(HeadName, HeadName)
  | reset
  | ready
  | undo
  | show(Topic)
  | quit

pub fn parse(line: Str) -> Command? {
  lower = line.lower_ascii()
  match lower.words().list() {
    ["wait"] | ["pass"] => :wait
    ["swap", first, second] => :swap(try parse_head(first), try parse_head(second))
    ["reset"] => :reset
    ["ready"] => :ready
    ["undo"] => :undo
    ["quit"] => :quit
    [word] if Topic.from_name(word) is some(topic) => :show(topic)
    words => parse_step(words.join(""))
  }
}

fn parse_head(word: Str) -> HeadName? {
  if grid.parse(word) is some(square) { :square(square) } else { :face(try Face.from_name(word)) }
}

// Reads "a1b3", or "a1-b3" and "a1xb3" as the record writes them.
fn parse_step(text: Str) -> Command? {
  from = try grid.parse(text.first_bytes(2))
  to = try grid.parse(text.last_bytes(2))
  if text.size == 4 or (text.size == 5 and text[2] is '-' | 'x') { :step(from, to) } else { none }
}
