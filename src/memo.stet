// Remembers how many selves are too few, and how many are enough, for demands that have already
// been searched. It's a hash table with open addressing, whose keys are a fixed number of words.
//
// Keys are stored and compared whole, since a false match would rule out a plan that exists.

const initial_slots = 64

// A slot has its key's hash in its high half, and where its entry begins in its low half. An empty
// one leads to a header that knows nothing.
const empty: u64 = 0

pub type SelfCount = u32 where it > 0

// The entries are packed into `words`, after that first header. Each has a header, a mask of its
// key's nonzero words for each 64 of them, and just those words. The header's low half is the most
// selves that are known to be too few, and its high half is the fewest that are known to be enough.
// Either is 0 if unknown.
//
// At least a quarter of the slots are empty, so a search soon reaches one.
pub type Memo { slots: List<u64>, words: List<u64>, used: Size, max_words: Size }

// The table stops growing before it passes max_words. From then on it forgets everything whenever
// it fills, which costs time but changes no answer.
pub fn Memo.new(max_words: Size) -> Memo {
  Memo { slots: List.filled(initial_slots, empty), words: [0], used: 0, max_words }
}

// Says whether this many selves are enough, if that's known.
pub fn Memo.recall(self, key: [u64], selves: SelfCount) -> Bool? {
  header = @words[place(@slots[@find(key, hash(key))])]
  if selves <= too_few(header) { return false }
  if 0 < enough(header) <= selves { true } else { none }
}

pub fn Memo.record(edit self, key: [u64], selves: SelfCount, is_enough: Bool) {
  @make_room(key.size)

  tag = hash(key)
  slot = @find(key, tag)
  if @slots[slot] == empty {
    @slots[slot] = (u64(tag) << 32) | u64(u32(@words.size))
    @add_entry(key)
  }

  at = place(@slots[slot])
  header = @words[at]
  @words[at] = if not is_enough {
    pack(max(too_few(header), selves), enough(header))
  } else if enough(header) == 0 {
    pack(too_few(header), selves)
  } else {
    pack(too_few(header), min(enough(header), selves))
  }
}

inline fn pack(most_too_few: u32, fewest_enough: u32) -> u64 {
  claim too_few(result) == most_too_few and enough(result) == fewest_enough by bits

  (u64(fewest_enough) << 32) | u64(most_too_few)
}

inline fn too_few(header: u64) -> u32 { u32.wrap(header) }

inline fn enough(header: u64) -> u32 { u32(header >> 32) }

inline fn place(slot: u64) -> Size { u32.wrap(slot) }

fn Memo.add_entry(edit self, key: [u64]) {
  @used += 1
  @words.push(0)
  for part in key.chunks(64) {
    @words.push(nonzero(part))
    for word in part {
      if word != 0 { @words.push(word) }
    }
  }
}

inline fn Memo.is_entry_for(self, entry: Size, key: [u64]) -> Bool {
  var at = entry + 1
  for part in key.chunks(64) {
    var rest = nonzero(part)
    if @words[at] != rest { return false }
    at += 1
    while rest != 0 {
      if @words[at] != part[rest.trailing_zeros()] { return false }
      rest &= rest - 1
      at += 1
    }
  }

  true
}

inline fn nonzero(words: [u64]) -> u64 {
  require words.size <= 64

  var mask: u64 = 0
  for index, word in words { mask |= u64(word != 0) << index }
  mask
}

// Returns the key's slot, or else the empty one where it belongs.
fn Memo.find(self, key: [u64], tag: u32) -> Size {
  var at = Int(tag) & (@slots.size - 1)
  loop {
    slot = @slots[at]
    if slot == empty or (slot >> 32 == tag and @is_entry_for(place(slot), key)) { return at }
    at = (at + 1) & (@slots.size - 1)
  }
}

// The factor is 2^64 over the golden ratio. Folding the product's high half in lets a late tick
// reach the low bits, which choose the slot.
inline fn hash(key: [u64]) -> u32 {
  factor = u64(0x9e37_79b9_7f4a_7c15)
  var mixed = factor
  for word in key {
    mixed = ((mixed ^ word) *% factor) ^ (mixed ^ word).mul_high(factor)
  }

  u32.wrap(mixed)
}

fn Memo.make_room(edit self, key_size: Size) {
  is_crowded = 4 * @used >= 3 * @slots.size
  slot_count = if is_crowded { 2 * @slots.size } else { @slots.size }
  if slot_count == initial_slots { return }

  if slot_count + @words.size + 1 + key_size.ceil_div(64) + key_size > @max_words {
    @slots.fill(empty)
    @words.truncate(1)
    @used = 0
  } else if is_crowded {
    for slot in replace(edit @slots, List.filled(slot_count, empty)) {
      if slot == empty { continue }
      var at = Int(slot >> 32) & (slot_count - 1)
      while @slots[at] != empty { at = (at + 1) & (slot_count - 1) }
      @slots[at] = slot
    }
  }
}
