// A set of ticks, packed into one word. Bit t stands for tick t.

pub type Ticks = u64
pub type Tick = Int where 0 <= it < 64

pub spec fn includes(set: Ticks, tick: Int) -> Bool { 0 <= tick < 64 and (set >> tick) & 1 == 1 }

pub inline fn has(set: Ticks, tick: Tick) -> Bool {
  claim result == includes(set, tick) by bits

  set & only(tick) != 0
}

pub inline fn only(tick: Tick) -> Ticks {
  claim every t in 0..64 { includes(result, t) == (t == tick) } by bits

  u64(1) << tick
}

// The limit may be past the last tick, or before the first.
pub inline fn before(limit: Int) -> Ticks {
  claim every t in 0..64 { includes(result, t) == (t < limit) } by bits

  if limit <= 0 { 0 } else if limit >= 64 { u64.max_value() } else { (u64(1) << limit) - 1 }
}

// The ticks that are less than `distance` away from this one.
pub inline fn near(tick: Tick, distance: u8) -> Ticks {
  claim every t in 0..64 {
    includes(result, t) == (tick - distance < t < tick + distance)
  } by bits

  before(tick + distance) & ~before(tick - distance + 1)
}

// Moves each tick later, and drops those that no longer fit.
pub inline fn delayed(set: Ticks, delay: Tick) -> Ticks {
  claim every t in 0..64 { includes(result, t) == includes(set, t - delay) } by bits

  set <<% delay
}

pub inline fn first(set: Ticks) -> Tick {
  require set != 0

  set.trailing_zeros()
}

// Returns the ticks at which a self can set out so as to arrive at one of `ends`. A gap is one
// step, or any number of steps from some least one up, or both.
pub inline fn departures(ends: Ticks, gap: Ticks) -> Ticks {
  direct = if has(gap, 1) { ends >> 1 } else { 0 }
  direct | before(ends.bit_width() - (gap & ~only(1)).trailing_zeros())
}

// The other way round: when a self can arrive, if it sets out at one of `starts`.
pub inline fn arrivals(starts: Ticks, gap: Ticks) -> Ticks {
  require starts != 0

  direct = if has(gap, 1) { delayed(starts, 1) } else { 0 }
  direct | delayed(gap, first(starts))
}

// Returns the ticks from which a self can stay where it is until one of `ends`, if it may be there
// only at the `allowed` ticks.
pub inline fn staying_until(ends: Ticks, allowed: Ticks) -> Ticks {
  claim result == allowed & (ends | (result >> 1)) by bits

  // Each round doubles the wait. `clear` has the ticks that begin that many allowed ones in a row.
  var starts = ends & allowed, clear = allowed
  for wait in [1, 2, 4, 8, 16, 32] {
    starts |= clear & (starts >> wait)
    clear &= clear >> wait
  }

  starts
}

// The other way round: when a self can still be there, if it arrives at one of `starts`.
pub inline fn staying_from(starts: Ticks, allowed: Ticks) -> Ticks {
  claim result == allowed & (starts | (result <<% 1)) by bits

  // A carry runs from each start to the end of its allowed ticks.
  allowed & (starts | ~(allowed +% (starts & allowed)))
}

pub inline fn for_each(set: Ticks, visit: fn(Tick)) {
  var rest = set
  while rest != 0 {
    visit(first(rest))
    rest &= rest - 1
  }
}

test "for_each lists a set's ticks in order" (set: Ticks) {
  var listed = List<Int>()
  for_each(set, tick => listed.push(tick))
  expect listed == List.filled_by(64, tick => tick).filter(tick => has(set, tick))
}

test "departures and arrivals agree with delayed" (set: Ticks, is_adjacent: Bool, least: u8) {
  gap = ~before(2 + least % 64) | if is_adjacent { only(1) } else { 0 }
  for tick in 0..64 {
    expect has(departures(set, gap), tick) == (delayed(gap, tick) & set != 0)
  }

  var reached: Ticks = 0
  for_each(set, tick => reached |= delayed(gap, tick))
  if set != 0 { expect arrivals(set, gap) == reached }
}
