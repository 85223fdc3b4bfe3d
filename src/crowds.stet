// The crowds that a rewind has come across, and the order in which to go on from them.
//
// A *crowd* is each self's whereabouts at one tick. One *covers* another if each of its selves
// could be everywhere that the other's could, and then there's no need to go on from the other.
import ./rooms { Whereabouts, lanes }
import ./ticks { Tick }

// Entries count from 1, so that 0 can end a chain.
type Id = u32
const end: Id = 0
const initial_buckets = 64

type Entry { next_alike: Id, next_in_queue: Id, tick: u8, is_covered: Bool = false }

pub type Crowds {
  selves: Size = 0,
  entries: List<Entry> = [],
  // Each entry's selves, one entry after another.
  places: List<Whereabouts> = [],
  // A hash table of the entries that aren't covered, by their tick and their selves' rooms.
  buckets: List<Id> = [],
  // For each cost, the newest entry that's waiting.
  queues: List<Id> = [],
  least_cost: Size = 0,
}

pub fn Crowds.new() -> Crowds { Crowds {} }

pub fn Crowds.size(self) -> Size { @entries.size }

pub fn Crowds.reset(edit self, selves: Size) {
  @selves = selves
  @entries.clear()
  @places.clear()
  @buckets.clear()
  @buckets.grow_to(initial_buckets, end)
  @queues.clear()
  @least_cost = 0
}

// Does nothing if an earlier crowd covers this one.
pub inline fn Crowds.add(edit self, tick: Tick, crowd: [Whereabouts], cost: fn() -> Size) {
  bucket = @bucket_of(tick, crowd)
  var previous = end, id = @buckets[bucket]
  while id != end {
    other = @crowd(id)[..crowd.size]
    var only_new: u64 = 0, only_old: u64 = 0
    for who, place in crowd {
      only_new |= place & ~other[who]
      only_old |= other[who] & ~place
    }

    next = @entries[id - 1].next_alike
    is_alike = ((only_new | only_old) & ~lanes == 0) & (@entries[id - 1].tick == tick)
    if is_alike & (only_new == 0) { return }
    if is_alike & (only_old == 0) {
      @entries[id - 1].is_covered = true
      if previous == end {
        @buckets[bucket] = next
      } else {
        @entries[previous - 1].next_alike = next
      }
    } else {
      previous = id
    }

    id = next
  }

  queue = cost()
  if queue >= @queues.size { @queues.grow_to(queue + 1, end) }
  @least_cost = min(@least_cost, queue)

  @places.extend(crowd)
  @entries.push(Entry {
    next_alike: @buckets[bucket],
    next_in_queue: @queues[queue],
    tick: u8(tick),
  })

  @buckets[bucket] = u32(@entries.size)
  @queues[queue] = u32(@entries.size)
  if @entries.size > @buckets.size { @grow() }
}

// Copies out the cheapest crowd that's waiting, or the newest of those, and returns its tick.
pub inline fn Crowds.take_next(edit self, edit crowd: [Whereabouts]) -> Tick? {
  while @least_cost < @queues.size {
    id = @queues[@least_cost]
    if id == end {
      @least_cost += 1
      continue
    }

    entry = @entries[id - 1]
    @queues[@least_cost] = entry.next_in_queue
    if entry.is_covered { continue }
    crowd.copy_from(@crowd(id))
    return Tick(Int(entry.tick))
  }

  none
}

inline fn Crowds.crowd(self, id: Id) -> [Whereabouts] {
  @places[(Int(id) - 1) * @selves..Int(id) * @selves]
}

// The factor is 2^64 over the golden ratio, which carries every bit into the top ones.
inline fn Crowds.bucket_of(self, tick: Int, crowd: [Whereabouts]) -> Size {
  var key = u64(tick)
  for place in crowd { key = key.rotate_left(5) ^ u64(rooms.room_of(place)) }
  Int((key *% 0x9e37_79b9_7f4a_7c15).mul_high(u64(@buckets.size)))
}

fn Crowds.grow(edit self) {
  @buckets.fill(end)
  @buckets.grow_to(4 * @buckets.size, end)
  for index in 0..@entries.size {
    if @entries[index].is_covered { continue }
    id = u32(index + 1)
    bucket = @bucket_of(@entries[index].tick, @crowd(id))
    @entries[index].next_alike = replace(edit @buckets[bucket], id)
  }
}
