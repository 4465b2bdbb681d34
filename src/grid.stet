// The squares of the stage, and the ways in which a body can cross them.

pub const width = 5
pub const square_count = width * width

// a1 is 0, b1 is 1 and e5 is 24.
pub type Square = Int where 0 <= it < square_count

pub fn file(square: Square) -> Int { square % width }
pub fn rank(square: Square) -> Int { square / width }

pub fn file_letter(square: Square) -> Char { Char(u8('a' + file(square))) }

pub fn name(square: Square) -> Text { "{file_letter(square)}{rank(square) + 1}" }

// Reads a name such as "c3".
pub fn parse(word: Str) -> Square? {
  [letter, digit] = word.bytes else return none
  if letter is not 'a'..='e' or digit is not '1'..='5' { return none }
  Int(digit - '1') * width + Int(letter - 'a')
}

pub table Gait | noun: Str {
  walks        | "walker"
  hops         | "hopper"
  slides       | "slider"
}

// Whether one move of this gait leads from one square to the other, on an empty stage.
pub fn Gait.connects(self, from: Square, to: Square) -> Bool {
  across = (file(to) - file(from)).abs()
  along = (rank(to) - rank(from)).abs()
  match self {
    :walks => max(across, along) == 1
    :hops => min(across, along) == 1 and max(across, along) == 2
    :slides => (across == 0) != (along == 0)
  }
}

const destination_lists: List<List<List<Square>>> = Gait.all.map(gait => {
  List.filled_by(square_count, from => find_destinations(gait, from))
})

fn find_destinations(gait: Gait, from: Square) -> List<Square> {
  var found = List<Square>()
  for to in 0..square_count {
    if gait.connects(from, to) { found.push(to) }
  }

  found
}

// Every square that `connects` allows, looked up in a table because the search asks so often.
pub fn Gait.destinations(self, from: Square) -> [Square] {
  claim every to: Square { result.has(to) == @connects(from, to) }

  destination_lists[Int(self)][from]
}

// Whether `middle` lies strictly between two squares of one rank or one file.
pub fn is_between(middle: Square, from: Square, to: Square) -> Bool {
  in_line = rank(from) == rank(to) or (file(from) == file(to) and file(middle) == file(from))
  in_line and min(from, to) < middle < max(from, to)
}
