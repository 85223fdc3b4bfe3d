// Shows that no number of selves can solve a level, where the exit stays out of reach even if every
// switch were held at every tick that some self could be on it.
import ./level { Letter, Level, Point, letter_count }
import ./plan { Moves }
import ./reach { Openings, Visits, misses_nothing, obeys, point_at }
import ./referee { is_impossible, is_legal_loop, may_stand, tile_at, wins }
import ./ticks { Ticks, includes }

// For each switch, the ticks at which it might be held.
type Holds = [Ticks; letter_count]

// Each round adds the holds that one more self could make, until there are no new ones.
pub fn is_sealed(level: Level) -> Bool {
  claim if result { is_impossible(level) }

  var held: Holds = [0; letter_count]
  loop {
    open = openings(level, held)
    visits = reach.flood(level, open)
    more = try_holds(level, visits, held) else return false
    if more == held {
      prove every plan: List<Moves> { not wins(level, plan) } by {
        if wins(level, plan) { stays_sealed(level, held, open, visits, plan, plan.size - 1) }
      }

      return true
    }

    held = more
  }
}

// A door might be open whenever all the switches that open it might be held.
spec fn allows(level: Level, held: Holds, open: Openings) -> Bool {
  every door in 0..letter_count {
    every tick in 0..64 {
      includes(open[door], tick)
        or any switch in level.doors[door].opened_by { not includes(held[switch], tick) }
    }
  }
}

fn openings(level: Level, held: Holds) -> Openings {
  claim allows(level, held, result)

  var open = [u64(0); letter_count]
  for door in 0..letter_count { open[door] = all_held(level.doors[door].opened_by, held) }
  open
}

fn all_held(switches: [Letter], held: Holds) -> Ticks {
  claim every tick in 0..64 {
    includes(result, tick) == every switch in switches { includes(held[switch], tick) }
  }

  var common = u64.max_value()
  for switch in switches { common &= held[switch] }
  common
}

// A self that's on this cell at these ticks doesn't escape, and makes no other holds than these.
spec fn is_contained(level: Level, held: Holds, at: Point, mask: Ticks) -> Bool {
  match level.tile(at) {
    :exit => not includes(mask, level.steps)
    :switch(switch) => every tick in 0..64 {
      if includes(mask, tick) { includes(held[switch], tick) }
    }
    :wall | :floor | :door(_) => true
  }
}

// Adds the holds that these visits make. Returns none if one of them is an escape.
fn try_holds(level: Level, visits: Visits, held: Holds) -> Holds? {
  claim if result is some(more) {
    every at, mask in visits { is_contained(level, more, at, mask) }
  }

  var more = held
  for at, mask in visits {
    match level.tile(at) {
      :exit => if ticks.has(mask, level.steps) { return none }
      :switch(switch) => more[switch] |= mask
      :wall | :floor | :door(_) => {}
    }
  }

  more
}

// The earlier selves keep within the holds, so this one obeys the openings, and so it does too.
proof fn stays_sealed(
  level: Level,
  held: Holds,
  open: Openings,
  visits: Visits,
  plan: [Moves],
  who: Int,
) {
  require wins(level, plan), 0 <= who < plan.size
  require allows(level, held, open), misses_nothing(level, open, visits)
  require every at, mask in visits { is_contained(level, held, at, mask) }
  claim tile_at(level, plan[who], level.steps) != :exit
  claim every tick in 0..level.steps + 1 {
    if tile_at(level, plan[who], tick) is :switch(switch) { includes(held[switch], tick) }
  }

  decreases who

  prove every earlier in 0..who {
    every tick in 0..level.steps + 1 {
      if tile_at(level, plan[earlier], tick) is :switch(switch) { includes(held[switch], tick) }
    }
  } by {
    stays_sealed(level, held, open, visits, plan, earlier)
  }

  prove every tick in 0..level.steps + 1 {
    reach.may_enter(level, open, point_at(level, plan[who], tick), tick)
  } by {
    prove may_stand(level, plan, who, plan[who], tick)
  }

  prove every tick in 0..level.steps + 1 {
    reach.has_visit(visits, point_at(level, plan[who], tick), tick)
  }
}
