// The time behind the curtain, when each side's swaps are secret. The rival's are settled as the
// interval begins, before any of yours exist, and no other module can read them.
part box_order

import random { Rng }
import ./casting
import ./level { Level }
import ./play { Play }
import ./props { body_count }
import ./stage { Swap, is_exchange }

pub type Interval {
  pub readonly play: Play,  // This is the play as the curtain fell.
  rivals: List<Swap>,
  yours: List<Swap>,
}
  claim @play.phase() is :curtain
  claim @yours.all(swap => @play.stage.may_swap(:you, swap))
  claim @rivals.all(swap => @play.stage.may_swap(:rival, swap))

  // Nothing that you do behind the curtain makes the rival think again.
  claim every method { @rivals == old @rivals and @play == old @play }

pub fn Interval.begin(play: Play, level: Level, edit rng: Rng) -> Interval {
  require play.phase() is :curtain
  claim result.play == play and result.yours.is_empty()
  claim before casting.choose_swaps(_, _, breadth, depth, _) {
    breadth == level.swap_breadth and depth == level.swap_depth
  }

  claim before casting.choose_swaps(given, _, _, _, _) { given == with_your_box_in_order(play) }

  seen = with_your_box_in_order(play)
  rivals = casting.choose_swaps(seen, :rival, level.swap_breadth, level.swap_depth, edit rng)
  Interval { play, rivals, yours: [] }
}

pub fn Interval.swap(edit self, swap: Swap) {
  require @play.stage.may_swap(:you, swap)
  proved require @play.stage.may_swap(:you, swap)
  claim @yours == old @yours + [swap]
  claim if swap.a != swap.b {
    is_exchange((old self).preview().stage, @preview().stage, swap)
  }

  @yours.push(swap)
}

// Takes back all of your swaps.
pub fn Interval.reset(edit self) {
  claim @yours.is_empty() and @preview().stage.heads == @play.stage.heads

  @yours.clear()
}

// What you can see of the next scene: your new heads, and the rival's old ones.
pub fn Interval.preview(self) -> Play {
  var next = copy @play
  next.raise_curtain(@yours, [])
  next
}

// The next scene as it really begins.
pub fn Interval.finish(self) -> Play {
  var next = copy @play
  next.raise_curtain(@yours, @rivals)
  next
}

// The same curtain with the same swaps sealed, though yours may differ.
pub spec fn Interval.has_same_seal(self, other: Interval) -> Bool {
  @play == other.play and @rivals == other.rivals
}

// The rival's heads come out the same whatever swaps you make.
pub proof fn rival_ignores_your_swaps(one: Interval, another: Interval) {
  require one.has_same_seal(another)

  claim every body in 0..body_count {
    if one.play.stage.holder(body) == :rival {
      one.finish().stage.heads[body] == another.finish().stage.heads[body]
    }
  }
}

// The same curtain with the same swaps of yours, though the rival's may differ.
pub spec fn Interval.looks_like(self, other: Interval) -> Bool {
  @play == other.play and @yours == other.yours
}

// What you're shown is the same whatever swaps the rival has made.
pub proof fn preview_hides_the_rivals_swaps(one: Interval, another: Interval) {
  require one.looks_like(another)

  claim one.preview() == another.preview()
}

// You get the heads that you were shown.
pub proof fn your_heads_are_as_previewed(interval: Interval) {
  claim every body in 0..body_count {
    if interval.play.stage.holder(body) == :you {
      interval.finish().stage.heads[body] == interval.preview().stage.heads[body]
    }
  }
}
