// The search chooses the last self first, and works back to the earliest. Demands are all that the
// selves chosen so far ask of those that come before them.
import ./board { Board }
import ./level { letter_count }
import ./ticks { Tick, Ticks }

// The exit counts as one.
const max_switches = letter_count + 1

// Each list has a mask for each feature.
pub data Demands {
  // When some earlier self has to hold the switch.
  wanted: List<Ticks>,
  // When no earlier self may be there. It would shut a door on a later self, or a later self would
  // shut the door on it.
  barred: List<Ticks>,
}

pub fn Demands.nothing(on: Board) -> Demands {
  Demands { wanted: on.no_ticks(), barred: on.no_ticks() }
}

// The level itself only asks that somebody ends on an exit.
pub fn Demands.escape(on: Board) -> Demands { Demands.hold_switch(on, board.exit, on.steps) }

pub fn Demands.hold_switch(on: Board, switch: Size, tick: Tick) -> Demands {
  var demands = Demands.nothing(on)
  demands.wanted[switch] = ticks.only(tick)
  demands
}

// What a self asks by being in a door at one tick.
pub fn Demands.open_door(on: Board, door: Size, tick: Tick) -> Demands {
  var run = on.no_ticks(), demands = Demands.nothing(on)
  run[door] = ticks.only(tick)
  demands.set_after(on, Demands.nothing(on), run)
  demands
}

pub fn Demands.are_met(self) -> Bool { @wanted.all(mask => mask == 0) }

pub fn Demands.wants_any(self, holds: [Ticks]) -> Bool {
  var shared: Ticks = 0
  for switch, mask in holds { shared |= @wanted[switch] & mask }
  shared != 0
}

// Becomes what's left of `later` once a self makes this run, together with the run's own needs.
pub fn Demands.set_after(edit self, on: Board, later: Demands, run: [Ticks]) {
  for feature, mask in run {
    @wanted[feature] = later.wanted[feature] & ~mask
    @barred[feature] = later.barred[feature]
  }

  for feature in on.first_unsafe..run.size {
    mask = run[feature]
    if mask == 0 { continue }
    for switch in on.features[feature].opened_by { @wanted[switch] |= mask }
    for other in on.features[feature].clashes { @barred[other] |= mask }
  }
}

// Keeps only the wanted ticks that a self who is on this feature at this tick has already missed.
// Bars after the last of those seldom matter, and dropping them makes more demands look alike.
pub fn Demands.keep_missed(edit self, on: Board, feature: Size, tick: Tick) {
  distances = on.distances_from(feature)
  var missed: Ticks = 0
  for switch in 0..on.first_door {
    @wanted[switch] &= ticks.before(tick + distances[switch])
    missed |= @wanted[switch]
  }

  for edit mask in @barred { mask &= ticks.before(missed.bit_width()) }
}

// Looks for more wanted holds than there are selves, so close in time that no self could walk from
// one of them to another. It's greedy, so it may miss such holds, but it never imagines them.
pub fn Demands.outnumber(self, on: Board, selves: Size) -> Bool {
  if selves >= on.first_door { return false }

  for switch, mask in @wanted[..on.first_door] {
    var rest = mask
    while rest != 0 {
      if @count_holds_apart(on, switch, ticks.first(rest)) > selves { return true }
      rest &= rest - 1
    }
  }

  false
}

// Counts wanted holds that each need a self of their own. It starts from one, and adds a hold of
// each other switch if it's out of reach of all so far.
inline fn Demands.count_holds_apart(self, on: Board, first: Size, tick: Tick) -> Int {
  var switches = [u8(0); max_switches], times = [u8(0); max_switches], size = 1
  (switches[0], times[0]) = (u8(first), u8(tick))
  for switch, mask in @wanted[..on.first_door] {
    if mask == 0 or switch == first { continue }

    distances = on.distances_from(switch)
    var out_of_reach = mask
    for member in 0..size {
      out_of_reach &= ticks.near(times[member], distances[switches[member]])
    }

    if out_of_reach == 0 { continue }
    (switches[size], times[size]) = (u8(switch), u8(ticks.first(out_of_reach)))
    size += 1
  }

  size
}

// Only a switch or the exit can be wanted, and only an unsafe feature can be barred. Without a
// switch that shuts a door, nothing is.
pub fn key_size(on: Board) -> Size {
  can_bar = on.first_unsafe < on.first_door
  on.first_door + if can_bar { on.features.size - on.first_unsafe } else { 0 }
}

// Writes the masks that can be nonzero into key_size words.
pub fn Demands.write_key(self, on: Board, edit key: [u64]) {
  key[..on.first_door].copy_from(@wanted[..on.first_door])
  if key.size > on.first_door { key[on.first_door..].copy_from(@barred[on.first_unsafe..]) }
}
