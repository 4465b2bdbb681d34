// Your swaps behind the curtain.
import server/scenarios
import ./audience
import ./main { answers, move_prompt, swaps_prompt, to_full_box, with_game }

test "swaps build on each other, until they're reset" {
  var session = session_after(to_first_curtain + ["swap a1 c1"])
  expect session.respond("swap king devil")[0]
    == "Your heads: DEVIL a1, FOOL b1, WOLF c1, GRANNY d1, KING e1"
  expect session.respond("reset")[0] == "Your heads: WOLF a1, FOOL b1, KING c1, GRANNY d1, DEVIL e1"
}

test "at every curtain, any two of your puppets can exchange heads" {
  var scenes = Set<Int>()
  for seed in 0..6 {
    for Player { session, .. } in random_play(seed, is_skilled: true).prompts {
      :behind_curtain(interval) = session.state else continue
      yours = puppets_on(interval.preview().stage).filter(puppet => puppet.is_yours())
      for one in yours {
        for other in yours.filter(puppet => puppet != one) {
          var trial = copy session
          expect trial.respond("swap {one.square()} {other.square()}")[0]
            .starts_with("Your heads: ")
          shown = audience.puppets(trial.respond("stage"))
          expect shown.has(audience.Puppet { ..one, face: other.face })
          expect shown.has(audience.Puppet { ..other, face: one.face })
          scenes.add(interval.play.scene)
        }
      }
    }
  }

  expect scenes.size == 6
}

test "two of your puppets exchange heads at the last curtain" with scenarios {
  with_game(() => {
    earlier = "c1 c3\nready\nc3 e3\na1 c2\ne3 c3\nready\nc2 d4\nc3 c5\nready\n"
      + "c5 a5\nd1 e2\nb1 a2\nready\na2 b3\nwait\nready\nwait\nwait\n"
    lines = answers("--level easy --seed 2", earlier, "wait\nswap e1 e2\nquit\n")
    expect lines.last_items(6) == [
      "The rival has sealed its swaps. It leads scene 7. Applause: you 5, rival 6.",
      "In your reach: GRANNY e2 > granny d3, DEVIL e1 > granny d3",
      "In the rival's reach: granny d3 > GRANNY e2",
      swaps_prompt,
      "Your heads: FOOL b3, DEVIL e2, GRANNY e1, WOLF in the box",
      swaps_prompt,
    ]
  })
}

test "at any curtain, each of your puppets can put on each head from your box" {
  var tried = 0
  for seed in 0..6 {
    for Player { session, .. } in random_play(seed, is_skilled: true).prompts {
      :behind_curtain(interval) = session.state else continue
      seen = interval.preview().stage
      for boxed in seen.boxed(:you) {
        face = seen.heads[boxed].face.name.upper_ascii()
        for puppet in puppets_on(seen).filter(puppet => puppet.is_yours()) {
          var trial = copy session
          _ = trial.respond("swap {puppet.square()} {face}")
          expect audience.puppets(trial.respond("stage")).has(audience.Puppet { ..puppet, face })
          tried += 1
        }
      }
    }
  }

  expect tried >= 20
}

test "a head is in your box once you've swapped it there, until you reset" with scenarios {
  with_game(() => {
    input = "swap b1 fool\nswap granny devil\nswap devil wolf\nreset\nswap a1 fool\nquit\n"
    expect answers("--level easy --seed 26", to_full_box, input) == [
      "Your heads: FOOL a1, FOOL b1, GRANNY d1, WOLF e5, GRANNY in the box,",
      "    DEVIL in the box",
      swaps_prompt,
      "Both of those heads are in your box. Name a square.",
      swaps_prompt,
      "Your heads: FOOL a1, FOOL b1, GRANNY d1, DEVIL e5, GRANNY in the box,",
      "    WOLF in the box",
      swaps_prompt,
      "Your heads: FOOL a1, DEVIL b1, GRANNY d1, WOLF e5, GRANNY in the box,",
      "    FOOL in the box",
      swaps_prompt,
      "Your heads: FOOL a1, DEVIL b1, GRANNY d1, WOLF e5, GRANNY in the box,",
      "    FOOL in the box",
      swaps_prompt,
    ]
  })
}

test "each illegal swap is refused with its reason, and the others stand" with scenarios {
  with_game(() => {
    earlier = "c1 c3\nswap a1 e1\nswap b1 c3\nswap e1 c3\nready\nc3 e3\nd1 c2\ne3 c3\n"
      + "swap a1 c2\nswap b1 e1\nswap e1 c3\nswap c2 c3\nready\ne1 d3\nd3 e5\n"
    input = "swap fool a1\nswap e5 fool\nswap e5 a5\nswap c1 e5\nswap wolf granny\n"
    expect answers("--seed 2", earlier, input).filter(line => line != swaps_prompt) == [
      "Your heads: FOOL a1, FOOL b1, WOLF e5, GRANNY in the box",
      "Two of your puppets wear a fool head. Name a square.",
      "The king a5 is the rival's.",
      "Nobody is on c1.",
      "Your heads: FOOL a1, FOOL b1, GRANNY e5, WOLF in the box",
    ]
    expect answers("--seed 2", "{earlier}{input}stage\n", "ready\n").ends_with([
      "Your box: heads WOLF; bodies hopper",
      "",
      "Scene 4",
      "     Your heads:    a1 GRANNY to FOOL, e5 WOLF to GRANNY",
      "     Rival's heads: d4 granny to king",
      "",
      "Scene 4 of 7, move 1 of 5. Applause: you 4, rival 4.",
      "You threaten: FOOL a1 > devil c2, FOOL b1 > devil c2",
      "Rival threatens: king d4 > GRANNY e5, wolf d5 > GRANNY e5",
      move_prompt,
    ])
  })
}

test "a swap of two faces in your box is refused, though you wear both too" with scenarios {
  with_game(() => {
    input = "swap fool granny\nswap a1 d1\nquit\n"
    expect answers("--level easy --seed 26", to_full_box, input) == [
      "Both of those heads are in your box. Name a square.",
      swaps_prompt,
      "Your heads: GRANNY a1, DEVIL b1, FOOL d1, WOLF e5, GRANNY in the box,",
      "    FOOL in the box",
      swaps_prompt,
    ]
  })
}

test "your earlier swaps outlast a swap that's refused for staying in your box" with scenarios {
  with_game(() => {
    input = "swap b1 e5\nSWAP GRANNY FOOL\nswap fool fool\nready\nquit\n"
    lines = answers("--level easy --seed 26", to_full_box, input)
    expect lines[..7] == [
      "Your heads: FOOL a1, WOLF b1, GRANNY d1, DEVIL e5, GRANNY in the box,",
      "    FOOL in the box",
      swaps_prompt,
      "Both of those heads are in your box. Name a square.",
      swaps_prompt,
      "Name two different heads.",
      swaps_prompt,
    ]
    expect lines.last_items(11) == [
      "Your box: heads GRANNY, FOOL; bodies slider, hopper",
      "",
      "Scene 3",
      "     Your heads:    b1 DEVIL to WOLF, e5 WOLF to DEVIL",
      "     Rival's heads: no change",
      "  8. Rival: king walks b4-c3",
      "",
      "Scene 3 of 7, move 2 of 5. Applause: you 5, rival 2.",
      "You threaten: nothing",
      "Rival threatens: nothing",
      "Your move? (FROM TO, wait, moves, help)",
    ]
  })
}
