// A play can be repeated from its record, whatever order your swaps leave your box in.
import server/scenarios
import ./audience
import ./helpers { random_stage }
import ./main { answers, printout, record_and_notes, to_full_box, with_game }
import ./prompter
import ./session { Player, Session, play_of, play_out, session_at, try_heads_on, your_cast }
import ./stage { Stage }

// With seed 156, you've then captured a devil and a king, and your box lists them in that order.
const to_devil_and_king = "c1 c3\nswap c3 b1\nready\nc3 c5\ne1 d3\nd3 e5\n"

test "trying a head on only reorders your box, and the rival answers the same" with scenarios {
  with_game(() => {
    (trial, heads) = each(("", "DEVIL, KING"), ("swap e5 king\nswap e5 devil\n", "KING, DEVIL"))
    input = "{to_devil_and_king}{trial}ready\nb1 c2\nc2 c3\nswap c3 a1\nready\ne5 d3\n"
    expect answers("--seed 156", input, "stage\n")
      .has("Your box: heads {heads}; bodies slider, hopper")
    expect printout("--seed 156", input).ending.lines().last_items(5) == [
      "Scene 4",
      "     Your heads:    a1 WOLF to KING, c3 KING to WOLF",
      "     Rival's heads: a5 granny to fool, b5 fool to granny, d5 wolf to fool",
      " 13. You:   DEVIL hops e5-d3",
      " 14. Rival: fool walks d5-e4",
    ]
  })
}

test "the rival swaps as if your box were in order, after your swaps upset it" with scenarios {
  with_game(() => {
    input = "c1 c3\nswap b1 c3\nswap d1 c3\nswap e1 c3\nready\nc3 c5\na1 b3\ne1 d3\n"
      + "swap d1 d3\nswap b3 d3\nswap d3 devil\nswap d1 king\nswap d1 wolf\nswap d1 granny\nready\n"
      + "d3 c1\nc1 b3\nswap b1 d1\nswap b1 king\nswap b1 wolf\nswap b1 granny\nready\nb3 c5\n"
    expect record_and_notes("--level normal --seed 134", input).lines().last_items(5) == [
      "     Rival's heads: a5 wolf to devil, c5 devil to wolf, c3 granny to fool",
      " 13. You:   DEVIL hops b3xc5 and captures the wolf",
      "You win: the rival has lost three puppets. Applause: you 7, rival 5.",
      "",
      "No notes.",
    ]
  })
}

test "the easy rival also swaps as if your box were in order" with scenarios {
  with_game(() => {
    input = "{to_full_box}swap b1 granny\nswap d1 fool\nswap e5 granny\nready\nd1 c2\nc2 c3\n"
      + "swap a1 devil\nswap b1 fool\nswap e5 wolf\nswap c3 granny\nready\ne5 d3\na1 b3\nb3 a5\n"
    expect record_and_notes("--level easy --seed 26", input).lines().last_items(10) == [
      "     Rival's heads: no change",
      " 13. You:   WOLF hops e5-d3",
      " 14. Rival: king walks d5-c4",
      " 15. You:   DEVIL hops a1-b3",
      " 16. Rival: king walks c4xc3 and captures the GRANNY",
      " 17. You:   DEVIL hops b3xa5 and captures the wolf",
      "     Curtain. Nobody holds the spotlight on b3.",
      "You win: the rival has lost three puppets. Applause: you 8, rival 4.",
      "",
      "No notes.",
    ]
  })
}

test "the rival swaps as if your box were in order, after captures upset it" with scenarios {
  with_game(() => {
    input = "c1 c3\nswap b1 e1\nready\nc3 c5\ne1 d3\nd3 e5\n"
      + "swap b1 king\nswap d1 wolf\nswap e5 granny\nready\ne5 c4\nc4 a5\n"
    expect record_and_notes("--level normal --seed 124", input).lines().last_items(8) == [
      "     Rival's heads: a5 granny to fool, d5 devil to granny, d4 fool to devil",
      "  8. Rival: devil walks d4-c3",
      "  9. You:   GRANNY hops e5-c4",
      " 10. Rival: devil walks c3-b3",
      " 11. You:   GRANNY hops c4xa5 and captures the fool",
      "You win: the rival has lost three puppets. Applause: you 7, rival 2.",
      "",
      "No notes.",
    ]
  })
}

test "with one head in your box, there's no order to change the rival's swaps" with scenarios {
  set_time_limit(120s)
  with_game(() => {
    input = "c1 c3\nswap a1 d1\nswap b1 e1\nready\nc3 b3\nb3 b5\ne1 c2\n"
      + "swap a1 b1\nswap c2 granny\nready\nb5 c5\nc2 a3\n"
    expect record_and_notes("--level hard --seed 6", input).lines().last_items(12) == [
      "     Rival's heads: a5 king to fool, d1 devil to king, e5 fool to devil",
      "  8. Rival: king slides d1xb1 and captures the GRANNY",
      "  9. You:   KING slides b5-c5",
      " 10. Rival: fool hops a5-b3",
      " 11. You:   GRANNY hops c2-a3",
      " 12. Rival: fool hops b3xa1 and captures the DEVIL",
      "     Curtain. Nobody holds the spotlight on c3.",
      "The rival wins: you have lost three puppets. Applause: you 3, rival 6.",
      "",
      "Notes on your moves:",
      "  5. b3xb5 (+1). Best (+2): d1-d2, d1-e2",
      "  9. b5-c5 (loss). Best (-2): c2-a3",
    ]
  })
}

// Gives your puppets these faces, one after another.
fn dress_as(edit session: Session, cast: [audience.Puppet]) {
  for at, puppet in cast {
    undressed = your_cast(session)[at..]
    wearer = undressed.first_where(other => other.face == puppet.face).map(other => other.square())
    _ = session.respond("swap {puppet.square()} {wearer else puppet.face}")
  }

  expect your_cast(session)[..] == cast
}

// `again` makes the same moves as `first`, and gets the same faces by swaps of its own.
test "a play can be repeated, whichever swaps put the same faces on your puppets" {
  set_time_limit(120s)
  var reordered_boxes = 0, exchanged_twins = 0
  for seed in 0..400 {
    // Few plays from the opening fill your box, so most of these start where it's full already.
    stage = if seed < 10 { Stage.opening() } else { random_stage(seed) }
    if seed >= 10 and (stage.captures(:you) != 2 or stage.captures(:rival) > 2) { continue }
    level = if seed % 3 == 0 { Level.normal } else { Level.easy }
    var again = session_at(Play.new(stage, :you), level, seed)
    end = play_out(Player.joining(again, seed, is_skilled: seed < 10), (edit first) => {
      if play_of(first.session).phase() is :turn(_) {
        move = first.choose_move()
        _ = first.session.respond(move)
        _ = again.respond(move)
      } else {
        (one, other) = (play_of(first.session).stage.heads, play_of(again).stage.heads)
        if one[..].map(head => head.face) != other[..].map(head => head.face) {
          reordered_boxes += 1
        } else if one != other {
          exchanged_twins += 1
        }

        try_heads_on(edit first.session, edit first.rng)
        try_heads_on(edit again, edit first.rng)
        dress_as(edit again, your_cast(first.session))
        _ = first.session.respond("ready")
        _ = again.respond("ready")
      }

      expect again.record == first.session.record
    })

    if seed % 10 == 0 {
      expect prompter.notes(again.turns()) == prompter.notes(end.session.turns())
    }
  }

  // Those are the two things that the record leaves out, so the rival has to have met both.
  expect reordered_boxes >= 10 and exchanged_twins >= 10
}
