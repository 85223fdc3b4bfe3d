// Deletes the earlier selves that a plan wins without, and has the rest shortened.
import ./level { Level }
import ./plan { Moves }
import ./referee { first_fault, needs_every_self, wins }
import ./shortening { shorten, was_shortened }

// Takes a plan that wins. Cutting a self's moves can leave another with nothing to do, and deleting
// a self can end another's work sooner, so it does each in turn.
pub fn shorten_and_delete(level: Level, found: [Moves]) -> List<Moves> {
  claim needs_every_self(level, result) and was_shortened(level, result)
  claim result.size <= found.size and result.last() == found.last()
  claim every moves in result {
    any whole in found { whole.first_items(moves.size) == moves }
  }

  claim before first_fault(judged, _) { judged == level }

  var plan = shorten(level, found)
  while without_spare_self(level, plan) is some(fewer) { plan = shorten(level, fewer) }
  plan
}

// Looks for an earlier self that the plan wins without. The latest is tried first, since the selves
// that help only that one can't go before it does.
fn without_spare_self(level: Level, plan: [Moves]) -> List<Moves>? {
  claim if result is some(fewer) {
    any who in 0..plan.size - 1 { fewer == plan.without(who) }
  }

  claim if result is none {
    every who in 0..plan.size - 1 { not wins(level, plan.without(who)) }
  }

  for who in reverse 0..plan.size - 1 {
    fewer = plan[..who] + plan[who + 1..]
    if first_fault(level, fewer) is none { return fewer }
  }

  none
}
