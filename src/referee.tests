import ./helpers { at, random_stage, stage_of }

// You wear two kings and a wolf, and have another wolf and a fool in your box.
fn midgame() -> Stage {
  stage_of(
    "wolf@a1 king@a2 king@c1 granny@box devil@box",
    "granny@c3 fool@box fool@b3 wolf@box devil@c5",
  )
}

test "a legal step is accepted" {
  expect check_step(midgame(), at("c1"), at("c3")) == Step { body: 2, to: at("c3") }
}

test "each illegal step is explained" {
  (from, to, message) = each(
    ("e1", "e2", "Nobody is on e1."),
    ("b3", "b2", "The fool b3 is the rival's."),
    ("a1", "b2", "Your hopper on a1 can't reach b2."),
    ("c1", "c1", "Your slider on c1 can't reach c1."),
    ("c1", "c4", "Your slider's way to c4 is blocked."),
    ("a2", "a1", "Your own puppet is on a1."),
    ("a2", "b3", "KING doesn't beat fool."),
  )
  expect check_step(midgame(), at(from), at(to)) fails refusal and refusal.message == message
}

test "a face means the head in your box, or else the one that you wear" {
  expect check_swap(midgame(), :square(at("a2")), :face(:wolf)) == Swap { a: 1, b: 8 }
  expect check_swap(Stage.opening(), :face(:king), :face(:wolf)) == Swap { a: 2, b: 0 }
}

test "each illegal swap is explained" {
  (name, message) = each(
    (HeadName.square(at("e1")), "Nobody is on e1."),
    (HeadName.square(at("c5")), "The devil c5 is the rival's."),
    (HeadName.square(at("a1")), "Name two different heads."),
    (HeadName.face(:granny), "You have no granny head."),
    (HeadName.face(:king), "Two of your puppets wear a king head. Name a square."),
  )
  expect check_swap(midgame(), :square(at("a1")), name) fails refusal and refusal.message == message
}

// The head that a name means, from the rules' words. It's none if there's no such head, or if the
// name could mean either of two puppets.
fn head_meant(stage: Stage, name: HeadName) -> Body? {
  puppets = [Body(0), 1, 2, 3, 4].filter(body => stage.squares[body] is not none)
  match name {
    :square(square) => copy puppets.first_where(body => stage.squares[body] == square)
    :face(face) => {
      in_box = stage.boxed(:you).filter(body => stage.heads[body].face == face)
      worn = puppets.filter(body => stage.heads[body].face == face)
      if not in_box.is_empty() { in_box[0] } else if worn.size == 1 { worn[0] } else { none }
    }
  }
}

test "a swap is accepted exactly when it names two of your heads, and you wear one of them" {
  names = List.filled_by(grid.square_count, square => HeadName.square(square))
    + Face.all.map(face => HeadName.face(face))
  var inside_box = 0
  for seed in 0..60 {
    stage = random_stage(seed)
    for first in names {
      for second in names {
        (some(a), some(b)) = (head_meant(stage, first), head_meant(stage, second)) else {
          expect check_swap(stage, first, second) fails _
          continue
        }

        if a == b {
          expect check_swap(stage, first, second) fails Refusal {
            message: "Name two different heads.",
          }
        } else if stage.boxed(:you).has(a) and stage.boxed(:you).has(b) {
          expect check_swap(stage, first, second) fails refusal
            and refusal.message == "Both of those heads are in your box. Name a square."
          inside_box += 1
        } else {
          expect check_swap(stage, first, second) == Swap { a, b }
        }
      }
    }
  }

  expect inside_box >= 10
}
