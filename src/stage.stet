// Where every head and body is, and the rules for moving, capturing and swapping.
import ./grid { Square }
import ./props { Body, Face, Head, Side, body_count, defeats, gait, owner, troupe_size }

// Each body has a square and a head. A body with no square has been captured, and lies in the other
// side's prop box beside the head that's listed for it.
pub type Stage {
  pub readonly squares: [Square?; body_count],
  pub readonly heads: [Head; body_count],
}
  claim every head: Head { @heads.count(other => other == head) == 1 }
  claim has_no_shared_square(@squares)

fn has_no_shared_square(squares: [Square?; body_count]) -> Bool {
  every a in 0..body_count {
    every b in 0..body_count { a == b or squares[a] is none or squares[a] != squares[b] }
  }
}

pub data Step { body: Body, to: Square }

// Why a puppet can't take a step.
pub type Obstacle = off_stage | out_of_reach | friend(Body) | undefeated(Body)

pub fn Stage.new(squares: [Square?; body_count], heads: [Head; body_count]) -> Stage {
  require every face in Face.all {
    every maker in Side.all { heads.count(other => other == Head { face, maker }) == 1 }
  }

  require has_no_shared_square(squares)

  prove every head: Head { heads.count(other => other == head) == 1 } by {
    prove Face.all[Int(head.face)] == head.face and Side.all[Int(head.maker)] == head.maker
  }

  Stage { squares, heads }
}

// The troupes face each other from the first and last ranks, each puppet opposite its twin.
pub fn Stage.opening() -> Stage {
  Stage.new(
    [0, 1, 2, 3, 4, 20, 21, 22, 23, 24],
    [
      Head { face: :wolf, maker: :you },
      Head { face: :fool, maker: :you },
      Head { face: :king, maker: :you },
      Head { face: :granny, maker: :you },
      Head { face: :devil, maker: :you },
      Head { face: :wolf, maker: :rival },
      Head { face: :fool, maker: :rival },
      Head { face: :king, maker: :rival },
      Head { face: :granny, maker: :rival },
      Head { face: :devil, maker: :rival },
    ],
  )
}

pub fn Stage.occupant(self, square: Square) -> Body? {
  claim every body in 0..body_count { (result == body) == (@squares[body] == square) }

  for body, place in @squares {
    if place == square { return body }
  }

  none
}

// The bodies in a side's prop box, which are the ones that it has captured.
pub fn Stage.boxed(self, side: Side) -> List<Body> {
  claim every body in 0..body_count {
    result.count_of(body) == if @squares[body] is none and owner(body) != side { 1 } else { 0 }
  }

  claim result.size == @captures(side)

  var bodies = List<Body>()
  for body, place in @squares {
    invariant every other in 0..body_count {
      is_listed = other < body and @squares[other] is none and owner(other) != side
      bodies.count_of(other) == if is_listed { 1 } else { 0 }
    }

    if place is none and owner(body) != side { bodies.push(body) }
  }

  bodies
}

pub fn Stage.captures(self, side: Side) -> Int {
  enemies = if side == :you { @squares[troupe_size..] } else { @squares[..troupe_size] }
  enemies.count(place => place is none)
}

// Whoever looks at the squares and in both boxes finds each body once.
pub proof fn each_body_is_in_one_place(stage: Stage, body: Body) {
  claim every square: Square {
    (stage.occupant(square) == body) == (stage.squares[body] == square)
  }

  claim stage.boxed(:you).count_of(body) + stage.boxed(:rival).count_of(body)
    == if stage.squares[body] is none { 1 } else { 0 }
}

// Each head is on one body, so it's found once too.
pub proof fn each_head_is_on_one_body(stage: Stage, head: Head) {
  claim any body in 0..body_count { stage.heads[body] == head }
  claim every a in 0..body_count {
    every b in 0..body_count {
      if stage.heads[a] == head and stage.heads[b] == head { a == b }
    }
  }
}

// Whether a body could get to a square, whoever stands there. Heads play no part in this.
pub fn Stage.reaches(self, body: Body, to: Square) -> Bool {
  claim result == moves_as_its_body_does(@squares, body, to)

  from = @squares[body] else return false
  if not gait(body).connects(from, to) { return false }
  gait(body) != :slides
    or not @squares.any(place => place is some(middle) and grid.is_between(middle, from, to))
}

// The rules of movement, in files and ranks. It isn't given the heads, so they can't matter, and it
// shares nothing with the code in grid, so that one slip can't change both.
pub spec fn moves_as_its_body_does(squares: [Square?; body_count], body: Body, to: Square) -> Bool {
  from = squares[body] else return false
  right = to % 5 - from % 5
  up = to / 5 - from / 5

  // From the a file to the e file, each side starts with a hopper, a walker, a slider, a walker and
  // a hopper.
  match body % 5 {
    1 | 3 => from != to and -1 <= right <= 1 and -1 <= up <= 1
    0 | 4 => (right is -1 | 1 and up is -2 | 2) or (right is -2 | 2 and up is -1 | 1)
    else => from != to and (right == 0 or up == 0) and every other in 0..body_count {
      if squares[other] is some(middle) { not is_on_the_way(middle, from, to) }
    }
  }
}

spec fn is_on_the_way(middle: Square, from: Square, to: Square) -> Bool {
  (middle / 5 == from / 5 == to / 5 and is_inside(middle % 5, from % 5, to % 5))
    or (middle % 5 == from % 5 == to % 5 and is_inside(middle / 5, from / 5, to / 5))
}

spec fn is_inside(middle: Int, a: Int, b: Int) -> Bool { a < middle < b or b < middle < a }

pub fn Stage.obstacle(self, step: Step) -> Obstacle? {
  // A puppet may go to any square that it reaches, unless someone is there that it can't capture.
  claim (result is none)
    == (@reaches(step.body, step.to) and every other in 0..body_count {
      if @squares[other] == step.to {
        owner(other) != owner(step.body) and defeats(@heads[step.body].face, @heads[other].face)
      }
    })

  if @squares[step.body] is none { return :off_stage }
  if not @reaches(step.body, step.to) { return :out_of_reach }
  target = try @occupant(step.to)
  if owner(target) == owner(step.body) { return :friend(target) }
  if not defeats(@heads[step.body].face, @heads[target].face) { return :undefeated(target) }
  none
}

// Moves a puppet, and returns the body that it captured, if any.
pub fn Stage.take_step(edit self, step: Step) -> Body? {
  require @obstacle(step) is none
  claim is_fair_step(old self, self, step)
  claim result == (old self).occupant(step.to)

  // The captor's box gains the captured puppet, and the boxes change in no other way.
  claim every side: Side, body: Body {
    @boxed(side).has(body)
      == ((old self).boxed(side).has(body) or (result == body and side == owner(step.body)))
  }

  claim every side: Side {
    gained = if result is not none and side == owner(step.body) { 1 } else { 0 }
    @captures(side) == (old self).captures(side) + gained
  }

  captured = @occupant(step.to)
  if captured is some(body) { @squares[body] = none }
  @squares[step.body] = step.to
  captured
}

// The mover goes where its body can, and nothing else changes unless an enemy stood there. That
// enemy leaves the stage, and the mover's head defeats the one that it wore.
pub spec fn is_fair_step(before: Stage, after: Stage, step: Step) -> Bool {
  before.reaches(step.body, step.to)
    and after.squares[step.body] == step.to
    and after.heads == before.heads
    and every body in 0..body_count {
      if body == step.body {
        true
      } else if before.squares[body] == step.to {
        after.squares[body] is none
          and owner(body) != owner(step.body)
          and defeats(before.heads[step.body].face, before.heads[body].face)
      } else {
        after.squares[body] == before.squares[body]
      }
    }
}

// Every step that a side could take if it were its turn.
pub fn Stage.steps(self, side: Side) -> List<Step> {
  claim every step: Step {
    result.has(step) == (owner(step.body) == side and @obstacle(step) is none)
  }

  var steps = List<Step>()
  for body, place in @squares {
    invariant every step: Step {
      steps.has(step) == (step.body < body and owner(step.body) == side and @obstacle(step) is none)
    }

    from = place else continue
    if owner(body) != side { continue }
    destinations = gait(body).destinations(from)
    for done, to in destinations {
      invariant every step: Step {
        is_done = step.body < body or (step.body == body and destinations[..done].has(step.to))
        steps.has(step) == (is_done and owner(step.body) == side and @obstacle(step) is none)
      }

      step = Step { body, to }
      if @obstacle(step) is none { steps.push(step) }
    }
  }

  steps
}

pub data Clash { attacker: Body, target: Body }

// Whether one puppet reaches an enemy, so that only their heads decide if it can capture it.
pub fn Stage.is_exposed(self, clash: Clash) -> Bool {
  square = @squares[clash.target] else return false
  owner(clash.attacker) != owner(clash.target) and @reaches(clash.attacker, square)
}

// Every enemy that a side's puppets reach, whatever heads they wear.
pub fn Stage.clashes(self, side: Side) -> List<Clash> {
  claim every clash: Clash {
    result.has(clash) == (owner(clash.attacker) == side and @is_exposed(clash))
  }

  var clashes = List<Clash>()
  for attacker in 0..body_count {
    if owner(attacker) != side { continue }
    for target in 0..body_count {
      invariant every clash: Clash {
        is_done =
          clash.attacker < attacker or (clash.attacker == attacker and clash.target < target)
        clashes.has(clash) == (is_done and owner(clash.attacker) == side and @is_exposed(clash))
      }

      if @is_exposed(Clash { attacker, target }) { clashes.push(Clash { attacker, target }) }
    }
  }

  clashes
}

// The captures that a side could make if it were its turn.
pub fn Stage.threats(self, side: Side) -> List<Clash> {
  claim every clash: Clash {
    result.has(clash)
      == (owner(clash.attacker) == side
        and @squares[clash.target] is some(to)
        and @obstacle(Step { body: clash.attacker, to }) is none)
  }

  @clashes(side).filter(clash => defeats(@heads[clash.attacker].face, @heads[clash.target].face))
}

// The side that may move a body's head: its owner while it's on stage, and then its captor.
pub fn Stage.holder(self, body: Body) -> Side {
  claim if @squares[body] is none { @boxed(result).has(body) } else { result == owner(body) }

  if @squares[body] is none { owner(body).other() } else { owner(body) }
}

// The bodies whose heads a side holds, on stage or in its box.
pub fn Stage.held_by(self, side: Side) -> List<Body> {
  claim every body in 0..body_count {
    result.count_of(body) == if @holder(body) == side { 1 } else { 0 }
  }

  var bodies = List<Body>()
  bodies.reserve(body_count)
  for body in 0..body_count {
    invariant every other in 0..body_count {
      bodies.count_of(other) == if other < body and @holder(other) == side { 1 } else { 0 }
    }

    if @holder(body) == side { bodies.push(body) }
  }

  bodies
}

// Exchanges the heads of two bodies, each of which may be on stage or in a box.
pub data Swap { a: Body, b: Body }

// Two different bodies have traded heads, and the rest have kept theirs.
pub spec fn is_exchange(before: Stage, after: Stage, swap: Swap) -> Bool {
  Swap { a, b } = swap
  a != b and every body in 0..body_count {
    after.heads[body] == before.heads[if body == a { b } else if body == b { a } else { body }]
  }
}

pub fn Stage.may_swap(self, side: Side, swap: Swap) -> Bool {
  @holder(swap.a) == side and @holder(swap.b) == side
}

// Makes one side's swaps, in order.
pub fn Stage.rearrange(edit self, side: Side, swaps: [Swap]) {
  require swaps.all(swap => @may_swap(side, swap))
  claim @squares == old @squares
  claim every body in 0..body_count { @heads[body] == (old @heads)[source(swaps, body)] }

  // No head passes from one side to the other, and the other side's stay where they are.
  claim every body in 0..body_count {
    if @holder(body) == side {
      @holder(source(swaps, body)) == side
    } else {
      source(swaps, body) == body
    }
  }

  for done, swap in swaps {
    invariant every body in 0..body_count {
      @heads[body] == (old @heads)[source(swaps[..done], body)]
    }

    invariant every body in 0..body_count {
      if @holder(body) == side {
        @holder(source(swaps[..done], body)) == side
      } else {
        source(swaps[..done], body) == body
      }
    }

    @heads.swap(swap.a, swap.b)
  }
}

// The body whose head ends up on this one after the swaps.
pub spec fn source(swaps: [Swap], body: Body) -> Body {
  last = swaps.last() else return body
  before = if body == last.a { last.b } else if body == last.b { last.a } else { body }
  source(swaps[..swaps.size - 1], before)
}
