// Leaves out the pointless moves that a plan's earlier selves make once their work is done.
import ./level { Level, is_same_map }
import ./plan { Moves }
import ./referee { Fault, first_fault, needs_every_self, tile_at, tile_under, wins }

// The self is on a switch that a door needs held, and a later self is in that door.
spec fn is_at_work(level: Level, plan: [Moves], who: Size, tick: Size) -> Bool {
  who < plan.size
    and tile_at(level, plan[who], tick) is :switch(switch)
    and any later in who + 1..plan.size {
      tile_at(level, plan[later], tick) is :door(door) and level.doors[door].opened_by.has(switch)
    }
}

// Up to its last work, the self only waits after its first `count` moves.
spec fn keeps_work(level: Level, found: [Moves], who: Size, count: Size) -> Bool {
  who < found.size and every tick in 0..level.steps + 1 {
    if is_at_work(level, found, who, tick) {
      every index in count..min(tick, found[who].size) { found[who][index] == :wait }
    }
  }
}

// Only the ends of the earlier selves' moves are gone, and none of their work.
spec fn has_only_ends_cut(level: Level, found: [Moves], plan: [Moves]) -> Bool {
  plan.size == found.size and every who in 0..plan.size {
    plan[who].size <= found[who].size
      and plan[who] == found[who][..plan[who].size]
      and keeps_work(level, found, who, plan[who].size)
      and (who < plan.size - 1 or plan[who] == found[who])
  }
}

// No earlier self ends with a wait, and the plan loses if any stops sooner but keeps its work.
spec fn has_no_pointless_end(level: Level, found: [Moves], plan: [Moves]) -> Bool {
  every who in 0..plan.size - 1 {
    plan[who].last() != :wait and every count in 0..plan[who].size {
      if keeps_work(level, found, who, count) { not wins(level, with_stop(plan, who, count)) }
    }
  }
}

// The same plan, but one self makes only its first `count` moves.
spec fn with_stop(plan: [Moves], who: Size, count: Size) -> [Moves] {
  claim result.size == plan.size
  claim every other in 0..plan.size {
    result[other] == if other == who { plan[who].first_items(count) } else { plan[other] }
  }

  if who >= plan.size { return plan }
  plan[..who] + [plan[who].first_items(count)] + plan[who + 1..]
}

spec fn is_shortened(level: Level, found: [Moves], plan: [Moves]) -> Bool {
  wins(level, plan)
    and has_only_ends_cut(level, found, plan)
    and has_no_pointless_end(level, found, plan)
}

// The plan came from `shorten`, given this map in a loop of some length.
pub spec fn was_shortened(level: Level, plan: [Moves]) -> Bool {
  any shorten(judged, _) returned short { short == plan and is_same_map(judged, level) }
}

// Takes a plan that wins. Every self is first stopped at its last work, and then given back moves
// while it's in the way. Cutting one self at a time would miss two that move only for each other.
pub fn shorten(level: Level, found: [Moves]) -> List<Moves> {
  claim is_shortened(level, found, result)
  claim before first_fault(judged, _) { judged == level }

  fewest = List.filled_by(found.size, who => fewest_moves(level, found, who))
  var plan = List.filled_by(found.size, who => copy found[who][..fewest[who]])
  while first_fault(level, plan) is some(fault) {
    invariant is_between(found, fewest, plan)

    who = stopped_too_soon(level, found, plan, fault) else panic("a plan lost, but not by a cut")
    plan[who] = with_next_move(found[who], plan[who].size)
  }

  // A self may have moved on from a door where it can stay, now that the others have moved too.
  while cut_one_self(level, plan, fewest) is some(shorter) {
    invariant is_between(found, fewest, plan) and wins(level, plan)

    plan = shorter
  }

  plan
}

// Each self has the start of its moves, at least its fewest, and no wait at the end of any more.
spec fn is_between(found: [Moves], fewest: [Size], plan: [Moves]) -> Bool {
  plan.size == found.size == fewest.size and every who in 0..plan.size {
    fewest[who] <= plan[who].size <= found[who].size
      and plan[who] == found[who][..plan[who].size]
      and (plan[who].size == fewest[who] or plan[who].last() != :wait)
  }
}

// The number of moves that a self keeps even if the plan would win without them.
fn fewest_moves(level: Level, found: [Moves], who: Size) -> Size {
  require who < found.size
  claim result <= found[who].size and keeps_work(level, found, who, result)
  claim if who == found.size - 1 {
    result == found[who].size
  } else {
    (result == 0 or found[who][result - 1] != :wait)
      and every count in 0..result { not keeps_work(level, found, who, count) }
  }

  if who == found.size - 1 { return found[who].size }

  var count = min(last_work(level, found, who), found[who].size)
  while count > 0 and found[who][count - 1] == :wait { count -= 1 }
  count
}

// It's 0 for a self that never works.
fn last_work(level: Level, plan: [Moves], who: Size) -> Size {
  require who < plan.size
  claim result <= level.steps and (result == 0 or is_at_work(level, plan, who, result))
  claim every tick in result + 1..level.steps + 1 { not is_at_work(level, plan, who, tick) }

  for tick in reverse 1..level.steps + 1 {
    :switch(switch) = tile_under(level, plan[who], tick) else continue
    for later in who + 1..plan.size {
      :door(door) = tile_under(level, plan[later], tick) else continue
      if level.doors[door].opened_by.has(switch) { return tick }
    }
  }

  0
}

// No work is ever cut, so a door can be shut on a self for only two reasons: it has stopped in that
// door, or a self has stopped on a switch that shuts it.
fn stopped_too_soon(level: Level, found: [Moves], plan: [Moves], fault: Fault) -> Size? {
  :locked_out(who, tick, door) | :paradox(who, tick, door, _) = fault else return none
  if tile_under(level, found[who], tick) != :door(door) { return who }

  plan.find_where(moves => {
    tile_under(level, moves, tick) is :switch(switch) and level.doors[door].shut_by.has(switch)
  })
}

// The first `count` moves, and the rest as far as the next that isn't a wait.
fn with_next_move(moves: Moves, count: Size) -> Moves {
  claim count < result.size <= moves.size and result == moves[..result.size]
  claim result.last() != :wait

  var next = count
  while moves[next] == :wait { next += 1 }
  copy moves[..next + 1]
}

// Looks for a self that can stop sooner, and returns the plan in which it does.
fn cut_one_self(level: Level, plan: [Moves], fewest: [Size]) -> List<Moves>? {
  require fewest.size == plan.size
  claim if result is some(shorter) {
    wins(level, shorter) and any who in 0..plan.size {
      fewest[who] <= shorter[who].size < plan[who].size
        and shorter == with_stop(plan, who, shorter[who].size)
        and (shorter[who].size == fewest[who] or shorter[who].last() != :wait)
    }
  }

  claim if result is none {
    every who in 0..plan.size {
      every count in fewest[who]..plan[who].size { not wins(level, with_stop(plan, who, count)) }
    }
  }

  for who, moves in plan {
    for count in fewest[who]..moves.size {
      invariant every fewer in fewest[who]..count { not wins(level, with_stop(plan, who, fewer)) }

      // Stopping after a wait is the same as stopping before it, which has been tried.
      if count > fewest[who] and moves[count - 1] == :wait {
        proof last_wait_is_pointless(level, plan, who, count)
        continue
      }

      var shorter = copy plan
      shorter[who].truncate(count)
      if first_fault(level, shorter) is none { return shorter }
    }
  }

  none
}

proof fn last_wait_is_pointless(level: Level, plan: [Moves], who: Size, count: Size) {
  require who < plan.size, 0 < count <= plan[who].size, plan[who][count - 1] == :wait
  claim if wins(level, with_stop(plan, who, count)) { wins(level, with_stop(plan, who, count - 1)) }

  spec longer = with_stop(plan, who, count)
  spec shorter = with_stop(plan, who, count - 1)
  prove longer[who] == shorter[who] + [:wait]
  prove every other in 0..plan.size {
    every tick in 0..level.steps + 1 {
      tile_at(level, shorter[other], tick) == tile_at(level, longer[other], tick)
    }
  }
}
