import ./helpers { at, stage_of }

// You wear two kings and a wolf, and have another wolf and a fool in your box.
fn midgame() -> Stage {
  stage_of(
    "wolf@a1 king@a2 king@c1 granny@box devil@box",
    "granny@c3 fool@box fool@b3 wolf@box devil@c5",
  )
}

test "a legal step is accepted" {
  expect check_step(midgame(), at("c1"), at("c3")) == Step { body: 2, to: at("c3") }
}

test "each illegal step is explained" {
  (from, to, message) = each(
    ("e1", "e2", "Nobody is on e1."),
    ("b3", "b2", "The fool b3 is the rival's."),
    ("a1", "b2", "Your hopper on a1 can't reach b2."),
    ("c1", "c1", "Your slider on c1 can't reach c1."),
    ("c1", "c4", "Your slider's way to c4 is blocked."),
    ("a2", "a1", "Your own puppet is on a1."),
    ("a2", "b3", "KING doesn't beat fool."),
  )
  expect check_step(midgame(), at(from), at(to)) fails refusal and refusal.message == message
}

test "a face means the head in your box, or else the one that you wear" {
  expect check_swap(midgame(), :square(at("a2")), :face(:wolf)) == Swap { a: 1, b: 8 }
  expect check_swap(Stage.opening(), :face(:king), :face(:wolf)) == Swap { a: 2, b: 0 }
}

test "each illegal swap is explained" {
  (name, message) = each(
    (HeadName.square(at("e1")), "Nobody is on e1."),
    (HeadName.square(at("c5")), "The devil c5 is the rival's."),
    (HeadName.square(at("a1")), "Name two different heads."),
    (HeadName.face(:granny), "You have no granny head."),
    (HeadName.face(:king), "Two of your puppets wear a king head. Name a square."),
  )
  expect check_swap(midgame(), :square(at("a1")), name) fails refusal and refusal.message == message
}
