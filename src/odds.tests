import ./helpers { random_stage, stage_of }
import ./props { Face, body_count, defeats, owner }

// Every way to hand `count` of the faces out in turn.
fn hands(faces: [Face], count: Int) -> List<List<Face>> {
  if count == 0 { return [[]] }
  var found = List<List<Face>>()
  for at, face in faces {
    for rest in hands(faces[..at] + faces[at + 1..], count - 1) { found.push(rest + [face]) }
  }

  found
}

// Deals to the rival's puppets alone, and looks for a capture among those in reach.
fn plain_chance(stage: Stage, side: Side) -> Int {
  bodies = List.filled_by(body_count, body => body)
  puppets = bodies.filter(body => owner(body) == :rival and stage.squares[body] is not none)
  held = puppets + bodies.filter(body => owner(body) == :you and stage.squares[body] is none)
  all = hands(held.map(body => stage.heads[body].face), puppets.size)
  clashes = stage.clashes(side)
  threatening = all.count(hand => {
    var faces = stage.heads.map(head => head.face)
    for at, body in puppets { faces[body] = hand[at] }
    clashes.any(clash => defeats(faces[clash.attacker], faces[clash.target]))
  })

  100 * threatening / all.size
}

test "on any stage, each chance is the one that's found by dealing the heads out by hand" {
  var seen = Set<Int>(), sizes = Set<Int>()
  for seed in 0..80 {
    stage = random_stage(seed)
    if Side.all.any(side => stage.captures(side) >= 3) { continue }
    sizes.add(stage.held_by(:rival).size)
    for side in Side.all {
      chance = threat_chance(stage, side)
      expect chance == plain_chance(stage, side)
      seen.add(chance)
    }
  }

  expect seen.size >= 20 and sizes.size == 5
}

test "nobody has a chance while nobody is in reach" {
  stage = stage_of(
    "wolf@a1 fool@b1 king@c1 granny@c2 devil@e1",
    "wolf@a5 fool@b5 king@c5 granny@c4 devil@e5",
  )
  expect threat_chance(stage, each(Side.all)) == 0
}

test "twins count separately, boxed heads are dealt too, and the share is rounded down" {
  // Only the sliders meet. Of the rival's six heads, your king beats two and loses to three.
  stage = stage_of(
    "wolf@a1 fool@box king@c1 granny@d1 devil@e1",
    "wolf@a5 fool@b5 king@c5 granny@d5 devil@e5",
  )
  expect threat_chance(stage, :you) == 33 and threat_chance(stage, :rival) == 50

  // Now it beats four of seven, which is 57.1%, and loses to two, which is 28.6%.
  poorer = stage_of(
    "wolf@box fool@b1 king@c1 granny@box devil@e1",
    "wolf@a5 fool@b5 king@c5 granny@d5 devil@e5",
  )
  expect threat_chance(poorer, :you) == 57 and threat_chance(poorer, :rival) == 28
}
