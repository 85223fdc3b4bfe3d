// Remembers how many selves are too few, and how many are enough, for demands that have already
// been searched. It's a hash table with open addressing, whose keys are a fixed number of words.
//
// Keys are stored and compared whole, since a false match would rule out a plan that exists.

const initial_slots = 64

// Each slot is a header and then a key. The header's low half is the most selves that are known to
// be too few, and its high half is the fewest that are known to be enough. Either is 0 if unknown.
const empty: u64 = 0

pub type Selves = u32 where it > 0

// At least a quarter of the slots are empty, so a search soon reaches one.
pub type Memo { words: List<u64>, slot_size: Size, slot_count: Size, used: Size, max_words: Size }

// The table stops growing before it passes max_words. From then on it forgets everything whenever
// it fills, which costs time but changes no answer.
pub fn Memo.new(key_size: Size, max_words: Size) -> Memo {
  slot_size = key_size + 1
  words = List.filled(initial_slots * slot_size, empty)
  Memo { words, slot_size, slot_count: initial_slots, used: 0, max_words }
}

// Says whether this many selves are enough, if that's known.
pub fn Memo.recall(self, key: [u64], selves: Selves) -> Bool? {
  header = @words[@find(key)]
  if selves <= too_few(header) { return false }
  if 0 < enough(header) <= selves { true } else { none }
}

pub fn Memo.record(edit self, key: [u64], selves: Selves, is_enough: Bool) {
  if 4 * @used >= 3 * @slot_count { @make_room() }

  at = @find(key)
  header = @words[at]
  if header == empty {
    @words[at + 1..at + @slot_size].copy_from(key)
    @used += 1
  }

  @words[at] = if not is_enough {
    pack(max(too_few(header), selves), enough(header))
  } else if enough(header) == 0 {
    pack(too_few(header), selves)
  } else {
    pack(too_few(header), min(enough(header), selves))
  }
}

inline fn pack(most_too_few: u32, fewest_enough: u32) -> u64 {
  claim too_few(result) == most_too_few and enough(result) == fewest_enough by bits

  (u64(fewest_enough) << 32) | u64(most_too_few)
}

inline fn too_few(header: u64) -> u32 { u32.wrap(header) }

inline fn enough(header: u64) -> u32 { u32(header >> 32) }

// Returns where the key's slot begins, or else the empty one where it belongs.
fn Memo.find(self, key: [u64]) -> Size {
  require key.size + 1 == @slot_size

  var slot = Int(hash(key) & u64(@slot_count - 1))
  loop {
    at = slot * @slot_size
    if @words[at] == empty or @words[at + 1..at + @slot_size] == key { return at }
    slot = (slot + 1) & (@slot_count - 1)
  }
}

// The factor is 2^64 over the golden ratio. Folding the product's high half in lets a late tick
// reach the low bits, which choose the slot.
inline fn hash(key: [u64]) -> u64 {
  factor = u64(0x9e37_79b9_7f4a_7c15)
  var mixed = factor
  for word in key {
    mixed = ((mixed ^ word) *% factor) ^ (mixed ^ word).mul_high(factor)
  }

  mixed
}

fn Memo.make_room(edit self) {
  if 2 * @words.size > @max_words {
    @words.fill(empty)
    @used = 0
    return
  }

  doubled = List.filled(2 * @words.size, empty)
  smaller = replace(edit @words, doubled)
  @slot_count *= 2
  for slot in smaller.chunks(@slot_size) {
    if slot[0] == empty { continue }
    at = @find(slot[1..])
    @words[at..at + @slot_size].copy_from(slot)
  }
}
