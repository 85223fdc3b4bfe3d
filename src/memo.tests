import random

// Each key needs a fixed number of selves, so that the facts about it agree.
fn needed(key: [u64]) -> Int { Int((key[0] + (key[1] >> 60)) % 7) + 1 }

// Records random facts, and compares what the memo recalls with a plain list of them.
fn exercise(seed: Int, max_words: Size) -> Int {
  var rng = random.new(seed), memo = Memo.new(max_words), forgotten = 0
  var facts = Map<List<u64>, List<SelfCount>>()
  for _ in 0..600 {
    key: List<u64> = [u64(rng.below(12)), u64(rng.below(16)) << 60]
    selves = SelfCount(u32(rng.between(1, 8)))
    is_enough = selves >= needed(key)
    edit tried = facts.get_or_insert(key, [])
    follows =
      tried.any(n => if is_enough { needed(key) <= n <= selves } else { selves <= n < needed(key) })

    match memo.recall(key, selves) {
      some(recalled) => expect follows and recalled == is_enough
      none => if follows { forgotten += 1 }
    }

    memo.record(key, selves, is_enough)
    tried.push(selves)
    expect memo.recall(key, selves) == is_enough and memo.slots.size + memo.words.size <= max_words
  }

  forgotten
}

test "it recalls just what follows from what it was told" (seed: u32) {
  expect exercise(seed, max_words: 1 << 20) == 0
}

test "a full table forgets, but is never wrong" (seed: u32) {
  expect exercise(seed, max_words: 400) > 0
}

test "keys whose only difference is where their zeros are don't match" {
  keys = List.filled_by(80, at => List.filled_by(80, index => u64(index == at)))
  var memo = Memo.new(1 << 20)
  recorded = each(0, 63, 64, 79)
  memo.record(keys[recorded], 1, true)
  for at, key in keys { expect memo.is_entry_for(1, key) == (at == recorded) }
}

test "two keys with the same hash aren't mistaken for each other" {
  // Among this many keys, some two are all but sure to share their 32 bits of hash.
  var seen = Map<u32, u64>(), collisions = 0
  for word in u64(1)..400_000 {
    other = seen.get_or_insert(hash([7, word]), word)
    if other == word { continue }

    var memo = Memo.new(max_words: 1000)
    memo.record([7, other], 3, is_enough: false)
    expect memo.recall([7, word], 3) is none
    memo.record([7, word], 2, is_enough: true)
    expect memo.recall([7, other], 3) == false and memo.recall([7, word], 3) == true
    collisions += 1
  }

  expect collisions > 0
}
