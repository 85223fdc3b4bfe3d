// A crowd is each self's whereabouts at one tick.
//
// The loops here have fixed bounds, so that they become vector instructions with no branches. They
// work on eight selves at a time, and few levels need more than the first eight.
import ./rooms { Whereabouts }

pub const row = 8
pub const max_selves = 2 * row

// The places after the last self are filled with `nobody`, which sorts last.
pub type Crowd = [Whereabouts; max_selves]
pub const nobody: Whereabouts = u64.max_value()

pub type Count = Int where 0 <= it <= max_selves
pub type Who = Int where 0 <= it < max_selves

// A set of selves, or of ranks.
pub type SelfSet = u32

pub inline fn below(count: Count) -> SelfSet { (u32(1) << count) - 1 }

// Returns those of the first few selves that pass a test. It may run the test on others too.
pub inline fn those(count: Count, passes: fn(Who) -> Bool) -> SelfSet {
  claim every who in 0..max_selves { ((result >> who) & 1 == 1) == (who < count and passes(who)) }
  claim (result == 0) == every who in 0..count { not passes(who) }

  var low: u8 = 0, high: u8 = 0
  for who in 0..row {
    low |= if passes(who) { u8(1) << who } else { 0 }
  }

  if count > row {
    for who in 0..row {
      high |= if passes(row + who) { u8(1) << who } else { 0 }
    }
  }

  ((u32(high) << row) | u32(low)) & below(count)
}

// A sorting network. Each stage says which other place each place is compared with.
const stages = [
  [2, 3, 0, 1, 6, 7, 4, 5],
  [4, 5, 6, 7, 0, 1, 2, 3],
  [1, 0, 3, 2, 5, 4, 7, 6],
  [0, 1, 4, 5, 2, 3, 6, 7],
  [0, 4, 2, 6, 1, 5, 3, 7],
  [0, 2, 1, 4, 3, 6, 5, 7],
]

pub inline fn sort(edit crowd: Crowd, count: Count) {
  var first = [u64(0); row]
  for who in 0..row { first[who] = crowd[who] }
  for stage in 0..stages.size { exchange(edit first, stages[stage]) }
  for who in 0..row { crowd[who] = first[who] }

  for next in row..count {
    var at = next
    while at > 0 and crowd[at - 1] > crowd[at] {
      crowd.swap(at - 1, at)
      at -= 1
    }
  }
}

inline fn exchange(edit places: [Whereabouts; row], partners: [Int; row]) {
  var others = [u64(0); row]
  for who in 0..row { others[who] = places[partners[who]] }
  for who in 0..row {
    places[who] = if who < partners[who] {
      min(places[who], others[who])
    } else {
      max(places[who], others[who])
    }
  }
}

// A network that sorts every list of zeros and ones sorts every list.
test "sort orders any crowd" {
  for count in 0..=max_selves {
    for bits in 0..1 << count {
      var crowd: Crowd = [nobody; max_selves]
      for who in 0..count { crowd[who] = u64((bits >> who) & 1) }
      expect those(count, who => crowd[who] != 0) == bits

      sorted = crowd.sorted()
      sort(edit crowd, count)
      expect crowd.list() == sorted
    }
  }
}
