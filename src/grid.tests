import ./helpers { at }

fn reach(gait: Gait, from: Str) -> Text { gait.destinations(at(from)).map(name).join(" ") }

test "a square's name reads back" {
  square = each(0..square_count)
  expect parse(name(square)) == square
}

test "only a1 to e5 are squares" {
  expect parse("a1") == 0 and parse("e5") == 24
  expect parse(each("", "a", "f1", "a0", "a6", "a11", "1a", "é")) is none
}

test "a walker steps to any neighbor" {
  expect reach(:walks, "c3") == "b2 c2 d2 b3 d3 b4 c4 d4"
  expect reach(:walks, "e1") == "d1 d2 e2"
}

test "a hopper leaps like a knight" {
  expect reach(:hops, "c3") == "b1 d1 a2 e2 a4 e4 b5 d5"
  expect reach(:hops, "a5") == "b3 c4"
}

test "a slider runs along its rank and its file" {
  expect reach(:slides, "e2") == "e1 a2 b2 c2 d2 e3 e4 e5"
}

test "only squares on the straight way are between two others" {
  (from, to, expected) =
    each(("a2", "d2", "b2 c2"), ("c5", "c1", "c2 c3 c4"), ("a1", "b1", ""), ("a1", "c3", ""))
  between =
    List.filled_by(square_count, i => i).filter(middle => is_between(middle, at(from), at(to)))
  expect between.map(square => name(square)).join(" ") == expected
}
