// The odds behind the curtain, where you know which heads the rival holds but not who wears them.
import ./props { Side, body_count }
import ./stage { Stage, Swap }

// The share of the deals in which a side has a threat, as a percentage that's rounded down.
pub fn threat_chance(stage: Stage, side: Side) -> Int {
  all = deals(stage)
  100 * all.count(deal => not deal.threats(side).is_empty()) / all.size
}

// The stage with the rival's heads in every order, by taking each choice of a Fisher-Yates shuffle.
// Ordering its box too repeats every deal equally often. It holds at most seven heads at a curtain,
// which makes 5,040 stages.
fn deals(stage: Stage) -> List<Stage> {
  claim result.size >= 1

  // Nobody moves, and you keep your heads.
  claim every deal in result { differs_only_in_rivals_heads(stage, deal) }

  held = stage.held_by(:rival)
  var found: List<Stage> = [stage]
  for at, body in held {
    invariant found.size >= 1 and every deal in found { differs_only_in_rivals_heads(stage, deal) }

    var next = List<Stage>()
    for deal in found {
      for other in held[..at + 1] {
        var swapped = copy deal
        swapped.rearrange(:rival, [Swap { a: body, b: other }])
        next.push(swapped)
      }
    }

    found = next
  }

  found
}

spec fn differs_only_in_rivals_heads(stage: Stage, deal: Stage) -> Bool {
  deal.squares == stage.squares and every body in 0..body_count {
    if stage.holder(body) == :you { deal.heads[body] == stage.heads[body] }
  }
}
