// Your moves, the rival's answers and the record of both.
import server/scenarios
import ./audience
import ./helpers { stage_of, your_turn }
import ./main { answers, move_prompt, with_game }

test "the rival answers a move, and opens if it's asked to" {
  session = session_after(["b1 b2"])
  expect session.record.size == 4 and session.record[1] == "  1. You:   FOOL walks b1-b2"
  expect session.record[2].starts_with("  2. Rival: ")
  expect Session.new(:easy, :rival, 1).record[1].starts_with("  1. Rival: ")
}

// With seed 5, when the easy rival opens, both sides then have a threat.
const to_both_threats = "d1 d2\nswap a1 c1\nswap b1 e1\nready\na1 c2\nd2 c3\n"
  + "swap b1 e1\nswap c1 c2\nswap c2 c3\nready\nc3 d4\n"

test "moves lists where each of your puppets may go, and marks its captures" with scenarios {
  with_game(() => {
    expect answers("--seed 2", "", "moves\n") == [
      "WOLF a1 hops to c2 b3",
      "FOOL b1 walks to a2 b2 c2",
      "KING c1 slides to c2 c3 c4",
      "GRANNY d1 walks to c2 d2 e2",
      "DEVIL e1 hops to c2 d3",
      move_prompt,
    ]
    expect answers("--level easy --seed 5 --second", to_both_threats, "moves\n") == [
      "GRANNY c2 hops to a1 a3 e3 b4",
      "FOOL b1 walks to a1 a2 b2",
      "KING c1 slides to d1",
      "WOLF d4 walks to d3 e3 c4 e4 xc5 xd5",
      "DEVIL e1 hops to d3",
      move_prompt,
    ]
  })
}

test "each illegal move is refused with its reason, and you may still capture" with scenarios {
  with_game(() => {
    input = "a1 a1\nb1 c1\nb1 d1\nc1 a1\nc3 a1\nd4 c3\nd4 e5\n"
    options = "--level easy --seed 5 --second"
    expect answers(options, to_both_threats, input).filter(line => line != move_prompt) == [
      "Nobody is on a1.",
      "Your own puppet is on c1.",
      "Your walker on b1 can't reach d1.",
      "Your slider's way to a1 is blocked.",
      "The wolf c3 is the rival's.",
      "WOLF doesn't beat wolf.",
      "WOLF doesn't beat devil.",
    ]
    expect answers(options, "{to_both_threats}{input}", "d4c5\n").ends_with([
      " 10. You:   WOLF walks d4xc5 and captures the fool",
      " 11. Rival: wolf slides c3xc2 and captures the GRANNY",
      "",
      "Scene 3 of 7, move 5 of 5. Applause: you 3, rival 3.",
      "You threaten: KING c1 > wolf c2, WOLF c5 > granny d5, DEVIL e1 > wolf c2",
      "Rival threatens: nothing",
      move_prompt,
    ])
  })
}

test "at every level and every move of a play, the rival takes a capture that wins" {
  (level, moves_made) = (each(Level.all), each(1..32))

  // The rival has two captures, and whatever head its walker on c4 wears, it beats one of your
  // puppets. You hold every spotlight, so even on the last move only a capture wins.
  stage = stage_of(
    "wolf@box fool@box king@c3 granny@b3 devil@d3",
    "wolf@a5 fool@c4 devil@c5 granny@d5 king@e5",
  )
  var session = session_at(your_turn(stage, moves_made - 1), level, seed: moves_made)
  _ = session.respond("wait")
  if session.state is :behind_curtain(_) { _ = session.respond("ready") }
  expect session.play().phase() == :over(:rout(:rival))
  expect session.play().moves_made == moves_made + 1
}

test "the easy rival makes its third capture in scene 6" with scenarios {
  with_game(() => {
    earlier = "c1 c3\nready\nc3 a3\na3 a4\nd1 d2\nready\nd2 c3\nc3 b4\nready\n"
      + "b1 b2\nb2 c2\nc2 b3\nready\nb3 c2\na1 b3\nready\n"
    expect answers("--level easy --seed 10", earlier, "wait\n").last_items(3) == [
      " 23. You:   wait",
      " 24. Rival: granny hops e3xc2 and captures the FOOL",
      "The rival wins: you have lost three puppets. Applause: you 5, rival 7.",
    ]
  })
}

test "acting out the record gives the stage, at every point of a play" {
  seed = each(0..20)
  RandomPlay { prompts, end } = random_play(seed, is_skilled: seed >= 10)
  for Player { session, .. } in prompts {
    var asking = copy session
    expect asking.respond("record") == session.record + [session.prompt()]
  }

  opening = puppets_on(Stage.opening())
  for Player { session, .. } in prompts + [end] {
    expect audience.act_out(opening, session.record) == puppets_on(session.play().stage)
  }
}
