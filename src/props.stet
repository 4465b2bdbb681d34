// The things that puppets are made of, and the two sides that work them.

pub type Side = you | rival

pub fn Side.other(self) -> Side {
  if self == :you { :rival } else { :you }
}

// The faces stand in a circle, in this order.
pub type Face = king | wolf | granny | fool | devil

// Each face defeats the two that follow it around the circle.
pub table defeats(attacker: Face, defender: Face) -> Bool {
  :king   | :wolf or :granny => true
  :wolf   | :granny or :fool => true
  :granny | :fool or :devil  => true
  :fool   | :devil or :king  => true
  :devil  | :king or :wolf   => true
  _       | _                => false
}

claim every a: Face, b: Face { defeats(a, b) == (1 <= (Int(b) - Int(a) + 5) % 5 <= 2) }

// Of two different faces exactly one wins, and twins can't hurt each other.
claim every a: Face, b: Face {
  if a == b { not defeats(a, b) } else { defeats(a, b) != defeats(b, a) }
}

pub fn Face.prey(self) -> List<Face> { Face.all.filter(other => defeats(self, other)) }

test "the king hunts the wolf, who eats the fool, who mocks the king" {
  expect defeats(:king, :wolf) and defeats(:wolf, :fool) and defeats(:fool, :king)
}

test "no face is better than another" {
  face = each(Face.all)
  expect face.prey().size == 2
  expect Face.all.count(other => defeats(other, face)) == 2
}
