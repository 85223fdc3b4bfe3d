import random

type Added { tick: Tick, crowd: Crowd, cost: Size }

fn covers(a: Added, b: Added) -> Bool {
  a.tick == b.tick and [0, 1].all(who => {
    rooms.room_of(a.crowd[who]) == rooms.room_of(b.crowd[who]) and b.crowd[who] & ~a.crowd[who] == 0
  })
}

test "it hands out just the crowds that aren't covered, cheapest first" (seed: u32) {
  var rng = random.new(seed), crowds = Crowds.new(2)
  for count in [600, 20] {
    crowds.revise(changed: u64.max_value())
    var kept = List<Added>()
    for _ in 0..count {
      var places: Crowd = [nobody; max_selves]
      for who in 0..2 {
        places[who] = (u64(rng.between(2, 3)) << 56) | u64(rng.below(64))
      }

      added = Added { tick: rng.below(3), crowd: places, cost: rng.below(9) }
      crowds.add(added.tick, places, u32(added.cost), () => added.cost)
      if kept.any(other => covers(other, added)) { continue }
      kept.retain(other => not covers(added, other))
      kept.insert(0, added)
    }

    var taken = [u64(0); max_selves]
    for next in kept.sorted_by(added => added.cost) {
      expect crowds.take_next(edit taken) == (next.tick, u32(next.cost)) and taken == next.crowd
    }

    expect crowds.take_next(edit taken) is none
  }
}

test "after a change, it hands out a crowd again only if it's at the changed tick" (seed: u32) {
  var rng = random.new(seed), crowds = Crowds.new(1), taken = [u64(0); max_selves]
  ticks_by_cost = List.filled_by(30, _ => Tick(rng.below(8)))
  crowds.revise(changed: u64.max_value())
  for cost, tick in ticks_by_cost {
    // Each is in its own room, so none covers another.
    crowds.add(tick, [u64(cost) << 56; max_selves], u32(cost), () => cost)
  }

  done = rng.between(0, ticks_by_cost.size)
  for _ in 0..=done { _ = crowds.take_next(edit taken) }  // The last of these isn't finished.

  changed = Tick(rng.below(8))
  crowds.revise(ticks.only(changed))
  for cost, tick in ticks_by_cost {
    if tick == changed or (tick > changed and cost >= done) {
      expect crowds.take_next(edit taken) == (tick, u32(cost))
    }
  }

  expect crowds.take_next(edit taken) is none
}
