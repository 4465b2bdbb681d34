// The things that puppets are made of, and the two sides that work them.
import ./grid { Gait }

pub type Side = you | rival

pub fn Side.other(self) -> Side {
  claim result != self

  if self == :you { :rival } else { :you }
}

// The faces stand in a circle, in this order.
pub type Face = king | wolf | granny | fool | devil

// Each face defeats the two that follow it around the circle.
pub table defeats(attacker: Face, defender: Face) -> Bool {
  :king   | :wolf or :granny => true
  :wolf   | :granny or :fool => true
  :granny | :fool or :devil  => true
  :fool   | :devil or :king  => true
  :devil  | :king or :wolf   => true
  _       | _                => false
}

claim every a: Face, b: Face { defeats(a, b) == (1 <= (Int(b) - Int(a) + 5) % 5 <= 2) }

// Of two different faces exactly one wins, and twins can't hurt each other.
claim every a: Face, b: Face {
  if a == b { not defeats(a, b) } else { defeats(a, b) != defeats(b, a) }
}

pub fn Face.prey(self) -> List<Face> { Face.all.filter(other => defeats(self, other)) }

// Each side brings one head with each face. The maker only tells twins apart, and no rule reads it.
pub data Head { face: Face, maker: Side }

pub const troupe_size = 5
pub const body_count = 2 * troupe_size

// Your bodies are 0 to 4 and the rival's are 5 to 9, in the order of the files that they start on.
pub type Body = Int where 0 <= it < body_count

pub fn owner(body: Body) -> Side {
  claim (result == :you) == (body <= 4)

  if body < troupe_size { :you } else { :rival }
}

pub table gait(body: Body) -> Gait {
  0 or 4 or 5 or 9 => :hops
  2 or 7           => :slides
  else             => :walks
}

test "the king hunts the wolf, who eats the fool, who mocks the king" {
  expect defeats(:king, :wolf) and defeats(:wolf, :fool) and defeats(:fool, :king)
}

test "no face is better than another" {
  face = each(Face.all)
  expect face.prey().size == 2
  expect Face.all.count(other => defeats(other, face)) == 2
}

test "both troupes have the same bodies" {
  body = each(0..troupe_size)
  expect gait(body) == gait(body + troupe_size)
  expect owner(body) == :you and owner(body + troupe_size) == :rival
}
