// The rival chooses its swaps as if your box listed its heads in the order king, wolf, granny,
// fool, devil.
//
// That's so a play can be repeated from its record. The record gives the faces that your puppets
// wear, but not the order of your box, which depends on the swaps that put those faces there. The
// rival guesses your swaps by shuffling your heads in `casting.random_swaps`, and what a shuffle
// gives depends on how they lie. So `Interval.begin` shows it a copy with your box in order.
part of interval

// A third capture ends the play, so at a curtain your box has at most two heads.
fn with_your_box_in_order(play: Play) -> Play {
  proved require play.phase() is :curtain
  claim result == play or differ_only_in_your_box_order(play, result)
  claim every at in 1..play.stage.boxed(:you).size {
    (bodies, heads) = (result.stage.boxed(:you), result.stage.heads)
    Int(heads[bodies[at - 1]].face) <= Int(heads[bodies[at]].face)
  }

  [a, b] = play.stage.boxed(:you) else return play
  if Int(play.stage.heads[a].face) <= Int(play.stage.heads[b].face) { return play }
  play.rearranged(:you, [Swap { a, b }])
}

// Your box has two different faces the other way round, and all else is the same.
pub spec fn differ_only_in_your_box_order(one: Play, another: Play) -> Bool {
  [a, b] = one.stage.boxed(:you)[..] else return false
  one.stage.heads[a].face != one.stage.heads[b].face
    and is_exchange(one.stage, another.stage, Swap { a, b })
    and one.differs_only_in_heads(another)
}

// With the same luck, the rival seals the same swaps for either order, and has the same luck left.
// This is a proof, which the game never calls.
pub fn rival_ignores_your_box_order(
  one: Play,
  another: Play,
  level: Level,
  rng: Rng,
) -> ProofOnly<Bool> {
  proved require one.phase() is :curtain and differ_only_in_your_box_order(one, another)
  claim result

  var luck = copy rng, same_luck = copy rng
  first = Interval.begin(one, level, edit luck)
  second = Interval.begin(another, level, edit same_luck)
  proof_only(first.rivals == second.rivals and identical(luck, same_luck))
}
