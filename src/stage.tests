import ./helpers { at, crossroads, random_stage }

test "nothing can be captured at the start" {
  stage = Stage.opening()
  steps = stage.steps(each(Side.all))
  expect steps.size == 13
  expect steps.all(step => stage.occupant(step.to) is none)
}

test "a captured puppet goes to its captor's box" {
  var stage = crossroads(devil_on: "d1")
  expect stage.take_step(Step { body: 2, to: at("c3") }) == 5
  expect stage.occupant(at("c3")) == 2 and stage.occupant(at("c1")) is none
  expect stage.boxed(:you) == [5, 6] and stage.boxed(:rival) == [3, 4]
}

test "each obstacle" {
  stage = crossroads(devil_on: "d1")
  expect stage.obstacle(Step { body: 3, to: at("e4") }) == :off_stage
  expect stage.obstacle(Step { body: 2, to: at("c5") }) == :out_of_reach
  expect stage.obstacle(Step { body: 2, to: at("c1") }) == :out_of_reach
  expect stage.obstacle(Step { body: 2, to: at("a1") }) == :friend(0)
  expect stage.obstacle(Step { body: 2, to: at("d1") }) == :undefeated(9)
  expect stage.obstacle(Step { body: 0, to: at("b3") }) == :undefeated(7)
}

test "a side holds its own puppets on stage and the ones that it has captured" {
  stage = crossroads(devil_on: "d1")
  expect stage.may_swap(:you, Swap { a: 0, b: 2 }) and stage.may_swap(:you, Swap { a: 0, b: 6 })
  expect not stage.may_swap(:you, Swap { a: 0, b: 5 })  // It's the rival's, and on stage.
  expect not stage.may_swap(:you, Swap { a: 3, b: 0 })  // It's in the rival's box.
  expect stage.may_swap(:rival, Swap { a: 3, b: 5 })
}

test "a head from the box changes whom a puppet can capture, and not how it moves" {
  var stage = crossroads(devil_on: "d1")
  stage.rearrange(:you, [Swap { a: 2, b: 6 }])
  expect stage.heads[2] == Head { face: :fool, maker: :rival } and stage.heads[6].face == :king
  expect stage.obstacle(Step { body: 2, to: at("d1") }) is none
  expect stage.obstacle(Step { body: 2, to: at("c3") }) == :undefeated(5)
}

test "swaps are made in order" {
  var stage = Stage.opening()
  stage.rearrange(:you, [Swap { a: 0, b: 1 }, Swap { a: 1, b: 2 }])
  expect stage.heads[..3].map(head => head.face) == [:fool, :king, :wolf]
}

// The rules as a player would apply them, by tracing each direction with a finger.
fn traced_steps(stage: Stage, body: Body) -> List<Step> {
  var steps = List<Step>()
  from = stage.squares[body] else return steps
  straight: List<(Int, Int)> = [(0, 1), (1, 0), (0, -1), (-1, 0)]
  (directions, range) = match body % 5 {
    0 | 4 => (straight.flat_map(((x, y)) => [(2 * x + y, 2 * y + x), (2 * x - y, 2 * y - x)]), 1)
    1 | 3 => (straight + [(1, 1), (1, -1), (-1, 1), (-1, -1)], 1)
    else => (straight, 4)
  }

  for (right, up) in directions {
    for distance in 1..=range {
      x = from % 5 + right * distance
      y = from / 5 + up * distance
      if not (0 <= x < 5 and 0 <= y < 5) { break }
      step = Step { body, to: 5 * y + x }
      if stage.squares.find(step.to) is some(other) {
        lead = (Int(stage.heads[other].face) - Int(stage.heads[body].face)).floor_mod(5)
        if other / 5 != body / 5 and lead is 1 | 2 { steps.push(step) }
        break
      }

      steps.push(step)
    }
  }

  steps.sorted_by(step => step.to)
}

test "the steps that are listed and allowed are the ones that a player would trace" {
  for seed in 0..500 {
    stage = random_stage(seed)
    var expected = List<Step>()
    for body in 0..body_count {
      traced = traced_steps(stage, body)
      for to in 0..grid.square_count {
        expect (stage.obstacle(Step { body, to }) is none) == traced.has(Step { body, to })
      }

      expected += traced
    }

    expect stage.steps(:you) + stage.steps(:rival) == expected
  }
}
