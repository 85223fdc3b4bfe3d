// The search chooses the last self first, and works back to the earliest. Demands are all that the
// selves chosen so far ask of those that come before them.
import ./board { Board }
import ./ticks { Ticks }

// Each list has a mask for each feature.
pub data Demands {
  // When some earlier self has to hold the switch.
  wanted: List<Ticks>,
  // When no earlier self may be there. It would shut a door on a later self, or a later self would
  // shut the door on it.
  barred: List<Ticks>,
}

pub fn Demands.nothing(on: Board) -> Demands {
  zeros = List.filled(on.features.size, u64(0))
  Demands { wanted: zeros, barred: zeros }
}

// The level itself only asks that somebody ends on an exit.
pub fn Demands.escape(on: Board) -> Demands {
  var demands = Demands.nothing(on)
  demands.wanted[board.exit] = ticks.only(on.steps)
  demands
}

pub fn Demands.are_met(self) -> Bool { @wanted.all(mask => mask == 0) }

// Becomes what's left of `later` once a self makes this run, together with the run's own needs.
pub fn Demands.set_after(edit self, on: Board, later: Demands, run: [Ticks]) {
  for feature, mask in run {
    @wanted[feature] = later.wanted[feature] & ~mask
    @barred[feature] = later.barred[feature]
  }

  for feature in on.first_unsafe..run.size {
    mask = run[feature]
    if mask == 0 { continue }
    for switch in on.features[feature].opened_by { @wanted[switch] |= mask }
    for other in on.features[feature].clashes { @barred[other] |= mask }
  }
}
