// Turns what the player asks for into a legal step or swap, or says why it isn't one.
import ./command { HeadName }
import ./grid { Square }
import ./props { Body, Face, body_count, gait, owner }
import ./stage { Stage, Step, Swap }
import ./view { face_name, puppet_name }

pub data Refusal { message: Text }

pub fn check_step(stage: Stage, from: Square, to: Square) -> Step {
  claim if succeeds { stage.squares[result.body] == from and result.to == to }

  // Your legal steps are all accepted, and no others are.
  claim succeeds
    == (stage.occupant(from) is some(mover)
      and owner(mover) == :you
      and stage.obstacle(Step { body: mover, to }) is none)

  body = your_puppet(stage, from)
  step = Step { body, to }
  obstacle = stage.obstacle(step) else return step
  fail Refusal {
    message: match obstacle {
      :off_stage => panic("the puppet was found on a square")
      :out_of_reach => if gait(body).connects(from, to) {
        "Your slider's way to {grid.name(to)} is blocked."
      } else {
        "Your {gait(body).noun} on {grid.name(from)} can't reach {grid.name(to)}."
      }
      :friend(_) => "Your own puppet is on {grid.name(to)}."
      :undefeated(target) => "{face_name(stage, body)} doesn't beat {face_name(stage, target)}."
    },
  }
}

fn your_puppet(stage: Stage, square: Square) -> Body {
  body = stage.occupant(square) else fail Refusal { message: "Nobody is on {grid.name(square)}." }
  if owner(body) != :you {
    fail Refusal { message: "The {puppet_name(stage, body)} is the rival's." }
  }

  body
}

pub fn check_swap(stage: Stage, first: HeadName, second: HeadName) -> Swap {
  claim if succeeds {
    stage.may_swap(:you, result) and involves_your_puppet(stage, result)
  }

  claim if succeeds {
    is_named(stage, result.a, first) and is_named(stage, result.b, second)
  }

  // Any two of your puppets may swap, and each may take any head from your box.
  claim if first is :square(square) and is_yours(stage, square) {
    match second {
      :square(other) => succeeds == (is_yours(stage, other) and other != square)
      :face(face) => if stage.boxed(:you).any(body => stage.heads[body].face == face) {
        succeeds and stage.squares[result.b] is none
      } else {
        true
      }
    }
  }

  // A puppet may also take a face that another wears, if you have no second head with that face.
  claim if first is :square(square) and is_yours(stage, square) and second is :face(face) {
    every body in 0..body_count {
      if is_your_only(stage, face, body) { succeeds == (stage.squares[body] != square) }
    }
  }

  swap = Swap { a: your_head(stage, first), b: your_head(stage, second) }
  if swap.a == swap.b { fail Refusal { message: "Name two different heads." } }
  if stage.squares[swap.a] is none and stage.squares[swap.b] is none {
    fail Refusal { message: "Both of those heads are in your box. Name a square." }
  }

  swap
}

pub spec fn is_named(stage: Stage, body: Body, name: HeadName) -> Bool {
  match name {
    :square(square) => stage.squares[body] == square
    :face(face) => stage.heads[body].face == face
  }
}

pub spec fn involves_your_puppet(stage: Stage, swap: Swap) -> Bool {
  (owner(swap.a) == :you and stage.squares[swap.a] is not none)
    or (owner(swap.b) == :you and stage.squares[swap.b] is not none)
}

pub spec fn is_yours(stage: Stage, square: Square) -> Bool {
  stage.occupant(square) is some(body) and owner(body) == :you
}

pub spec fn is_your_only(stage: Stage, face: Face, body: Body) -> Bool {
  every other in 0..body_count {
    (stage.holder(other) == :you and stage.heads[other].face == face) == (other == body)
  }
}

fn your_head(stage: Stage, name: HeadName) -> Body {
  match name {
    :square(square) => your_puppet(stage, square)
    :face(face) => your_face(stage, face)
  }
}

// A head in the box comes first, since it has no square to be named by.
fn your_face(stage: Stage, face: Face) -> Body {
  claim if succeeds {
    stage.holder(result) == :you and stage.heads[result].face == face
  }

  claim every body in 0..body_count {
    if stage.squares[body] is none
        and stage.holder(body) == :you
        and stage.heads[body].face == face {
      succeeds and stage.squares[result] is none
    }
  }

  claim every body in 0..body_count {
    if is_your_only(stage, face, body) { succeeds }
  }

  bodies = stage.held_by(:you).filter(body => stage.heads[body].face == face)
  if bodies.first_where(body => stage.squares[body] is none) is some(boxed) { return boxed }

  // No body is listed twice, so a second one is another puppet.
  prove if bodies.size >= 2 { bodies.count_of(bodies[0]) == 1 and bodies[0] != bodies[1] }
  match bodies {
    [body] => body
    [] => fail Refusal { message: "You have no {face.name} head." }
    else => fail Refusal { message: "Two of your puppets wear a {face.name} head. Name a square." }
  }
}
