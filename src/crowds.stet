// The crowds that a rewind has come across, and the order in which to go on from them.
//
// One crowd *covers* another at the same tick if each of its selves could be everywhere that the
// other's could, and then there's no need to go on from the other.
import ./crowd { Count, Crowd, max_selves, nobody, row, those }
import ./rooms { Doors, Whereabouts, lanes }
import ./ticks { Tick, Ticks }

// Entries count from 1, so that 0 can end a chain.
type Id = u32
const end: Id = 0
const initial_buckets = 256
const places_per_growth = 256

type Status =
  | waiting
  | taken
  | covered
  | hopeless  // An earlier rewind ruled it out.

type Entry { next_alike: Id, next_in_queue: Id, awake: Doors, cost: u16, tick: u8, status: Status }

pub type Crowds {
  selves: Count,
  entries: List<Entry> = [],
  // Each entry's selves, one entry after another, and then at least a whole crowd's worth of slack.
  places: List<Whereabouts> = [],
  // A hash table of the entries that aren't covered, by their tick and their selves' rooms.
  buckets: List<Id> = [],
  // For each cost, the newest entry that's waiting.
  queues: List<Id> = [],
  least_cost: Size = 0,
  last_taken: Id = end,
  earlier_peak: Size = 0,
  // No hopeless crowd has covered one at this tick or later.
  hopeless_before: Size = 0,
}

pub fn Crowds.new(selves: Count) -> Crowds { Crowds { selves } }

pub fn Crowds.size(self) -> Size { @entries.size }

pub fn Crowds.peak_size(self) -> Size { max(@earlier_peak, @entries.size) }

// Gets ready for another rewind, whose demands differ from the last one's only at these ticks. The
// crowds that led up to those ticks are the same again, and any that it ruled out before them are
// still hopeless.
pub simd fn Crowds.revise(edit self, changed: Ticks) {
  @earlier_peak = @peak_size()
  was_ruled_out = @last_taken == end
  if not was_ruled_out {
    @entries[replace(edit @last_taken, end) - 1].status = :waiting
  }

  first = changed.trailing_zeros()
  last = max(changed.bit_width() - 1, replace(edit @hopeless_before, 0))
  var kept = 0
  for index in 0..@entries.size {
    var entry = @entries[index]
    if entry.status is :covered { continue }
    if entry.tick >= last and entry.status is not :hopeless {
      if entry.tick == last { entry.status = :waiting }
    } else if entry.tick < first and (was_ruled_out or entry.status is :hopeless) {
      entry.status = :hopeless
    } else {
      continue
    }

    @entries[kept] = entry
    @places.copy_items(index * @selves, kept * @selves, @selves)
    kept += 1
  }

  @entries.truncate(kept)
  @queues.clear()
  for index in 0..kept {
    if @entries[index].status is :waiting { @enqueue(u32(index + 1)) }
  }

  @rehash()
}

inline fn Crowds.enqueue(edit self, id: Id) {
  cost = Int(@entries[id - 1].cost)
  if cost >= @queues.size { @queues.grow_to(cost + 1, end) }
  @least_cost = min(@least_cost, cost)
  @entries[id - 1].next_in_queue = replace(edit @queues[cost], id)
}

// A self with the first whereabouts could be everywhere that one with the second could.
spec fn is_as_free(wide: Whereabouts, narrow: Whereabouts) -> Bool {
  wide >> 56 == narrow >> 56 and narrow & wide == narrow
}

// This is how `add` tests it.
proof fn is_as_free_in_bits(a: Whereabouts, b: Whereabouts) {
  claim is_as_free(a, b) == (a ^ b <= lanes and b & ~a == 0) by bits
  claim is_as_free(b, a) == (a ^ b <= lanes and a & ~b == 0) by bits
}

spec fn Crowds.place(self, index: Int, who: Int) -> Whereabouts {
  @places.get(index * @selves + who) else nobody
}

spec fn Crowds.entry_covers(self, index: Int, tick: Int, crowd: Crowd) -> Bool {
  0 <= index < @entries.size
    and @entries[index].tick == tick
    and every who in 0..@selves { is_as_free(@place(index, who), crowd[who]) }
}

spec fn Crowds.entry_is_covered_by(self, index: Int, tick: Int, crowd: Crowd) -> Bool {
  0 <= index < @entries.size
    and @entries[index].tick == tick
    and every who in 0..@selves { is_as_free(crowd[who], @place(index, who)) }
}

// Does nothing if an earlier crowd covers this one.
pub inline fn Crowds.add(edit self, tick: Tick, added: Crowd, awake: Doors, cost: fn() -> Size) {
  // A crowd is turned away, or struck off, only for one that covers it.
  claim any index in 0..@entries.size { @entry_covers(index, tick, added) }
  claim every index in 0..old @entries.size {
    @entries[index].status == (old @entries)[index].status
      or (old self).entry_is_covered_by(index, tick, added)
  }

  // One that's kept joins a queue.
  claim @entries.size == old @entries.size or @queues.has(u32(@entries.size))

  bucket = @bucket_of(tick, added)
  var previous = end, id = @buckets[bucket]
  while id != end {
    invariant every index in 0..@entries.size {
      @entries[index].tick == (old @entries)[index].tick
        and (@entries[index].status == (old @entries)[index].status
          or (old self).entry_is_covered_by(index, tick, added))
    }

    other = @window(id)
    next = @entries[id - 1].next_alike
    prove every who in 0..@selves {
      is_as_free(added[who], @place(id - 1, who))
          == (added[who] ^ other[who] <= lanes and other[who] & ~added[who] == 0)
        and is_as_free(@place(id - 1, who), added[who])
          == (added[who] ^ other[who] <= lanes and added[who] & ~other[who] == 0)
    } by {
      is_as_free_in_bits(added[who], other[who])
    }

    unlike =
      those(@selves, who => added[who] ^ other[who] > lanes) | u32(@entries[id - 1].tick != tick)
    if unlike | those(@selves, who => added[who] & ~other[who] != 0) == 0 {
      if @entries[id - 1].status is :hopeless { @hopeless_before = max(@hopeless_before, tick + 1) }
      return
    }

    if unlike | those(@selves, who => other[who] & ~added[who] != 0) == 0 {
      @entries[id - 1].status = :covered
      if previous == end {
        @buckets[bucket] = next
      } else {
        @entries[previous - 1].next_alike = next
      }
    } else {
      previous = id
    }

    id = next
  }

  at = @entries.size * @selves
  if at + max_selves > @places.size { @places.grow_by(places_per_growth, 0) }
  @places[at..at + max_selves].copy_from(added)
  next_alike = replace(edit @buckets[bucket], u32(@entries.size + 1))
  @entries.push(Entry {
    next_alike,
    next_in_queue: end,
    awake,
    cost: u16(cost()),
    tick: u8(tick),
    status: :waiting,
  })

  @enqueue(u32(@entries.size))
  if @entries.size > @buckets.size { @rehash() }
}

// Copies out the cheapest crowd that's waiting, or the newest of those, and returns its tick and
// the doors that are awake.
pub inline fn Crowds.take_next(edit self, edit taken: Crowd) -> (Tick, Doors)? {
  while @least_cost < @queues.size {
    id = @queues[@least_cost]
    if id == end {
      @least_cost += 1
      continue
    }

    entry = @entries[id - 1]
    @queues[@least_cost] = entry.next_in_queue
    if entry.status is :covered { continue }
    @entries[id - 1].status = :taken
    @last_taken = id
    stored = @window(id)
    for who in 0..max_selves {
      taken[who] = if who < @selves { stored[who] } else { nobody }
    }

    return (Tick(Int(entry.tick)), entry.awake)
  }

  @last_taken = end
  none
}

// Returns an entry's selves, and whatever follows them.
inline fn Crowds.window(self, id: Id) -> [Whereabouts] {
  at = (Int(id) - 1) * @selves
  @places[at..at + max_selves]
}

// The factor is 2^64 over the golden ratio, which carries every bit into the top ones.
inline fn Crowds.bucket_of(self, tick: Int, places: [Whereabouts]) -> Size {
  require places.size == max_selves

  var key = u64(tick)
  for who in 0..@selves { key = key.rotate_left(5) ^ u64(rooms.room_of(places[who])) }
  Int((key *% 0x9e37_79b9_7f4a_7c15).mul_high(u64(@buckets.size)))
}

fn Crowds.rehash(edit self) {
  claim @entries.size == old @entries.size
  claim every index in 0..@entries.size { @entries[index].status == (old @entries)[index].status }

  @buckets.clear()
  @buckets.grow_to(initial_buckets + 3 * @entries.size, end)
  for index in 0..@entries.size {
    if @entries[index].status is :covered { continue }
    id = u32(index + 1)
    bucket = @bucket_of(@entries[index].tick, @window(id))
    @entries[index].next_alike = replace(edit @buckets[bucket], id)
  }
}
