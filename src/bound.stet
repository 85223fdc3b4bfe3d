// The most selves that a level could need. A helper can be dropped unless it's the first to hold
// some switch at some tick, and no door needs a switch at tick 0.
import ./level { Letter, Level, letter_count }
import ./plan { Moves }
import ./reach { Openings, has_visit, may_enter, obeys, point_at }
import ./referee { are_too_few, is_held, is_impossible, is_legal_loop, may_stand, tile_at, wins }

pub fn most_selves(level: Level) -> Size {
  claim 1 <= result <= letter_count * level.steps + 1
  claim if are_too_few(level, result) { is_impossible(level) }

  switches = switches_in_play(level)
  most = switches.size * level.steps + 1
  prove every plan: List<Moves> { not are_too_few(level, most) or not wins(level, plan) } by {
    if are_too_few(level, most) { cannot_win(level, switches, most, plan) }
  }

  most
}

// No door that a winning plan uses is opened by any other switch than these.
spec fn are_all_that_matter(level: Level, switches: [Letter]) -> Bool {
  every plan: List<Moves> { not wins(level, plan) or needs_only(level, plan, switches) }
}

spec fn needs_only(level: Level, plan: [Moves], switches: [Letter]) -> Bool {
  every who in 0..plan.size {
    every tick in 0..level.steps + 1 {
      if tile_at(level, plan[who], tick) is :door(door) {
        every switch in level.doors[door].opened_by { switches.has(switch) }
      }
    }
  }
}

// Returns the switches that are named by the doors within reach.
fn switches_in_play(level: Level) -> List<Letter> {
  claim result.size <= letter_count and are_all_that_matter(level, result)

  open: Openings = [u64.max_value(); letter_count]
  visits = reach.flood(level, open)
  var is_near = [false; letter_count]
  for at, _ in visits {
    invariant every other, _ in visits {
      if not _rest.has(other) and level.tile(other) is :door(door) { is_near[door] }
    }

    if level.tile(at) is :door(door) { is_near[door] = true }
  }

  prove every plan: List<Moves> {
    every who in 0..plan.size {
      every tick in 0..level.steps + 1 {
        if wins(level, plan) and tile_at(level, plan[who], tick) is :door(door) { is_near[door] }
      }
    }
  } by {
    prove has_visit(visits, point_at(level, plan[who], tick), tick)
  }

  named_by(level, is_near)
}

fn named_by(level: Level, is_near: [Bool; letter_count]) -> List<Letter> {
  claim result.size <= letter_count
  claim every door in 0..letter_count {
    every switch in level.doors[door].opened_by { not is_near[door] or result.has(switch) }
  }

  var is_named = [false; letter_count]
  for letter, door in level.doors {
    invariant every earlier in 0..letter {
      every switch in level.doors[earlier].opened_by { not is_near[earlier] or is_named[switch] }
    }

    if not is_near[letter] { continue }
    mark(edit is_named, door.opened_by)
    mark(edit is_named, door.shut_by)
  }

  var switches = List<Letter>()
  for switch in 0..letter_count {
    invariant every earlier in 0..switch { not is_named[earlier] or switches.has(earlier) }

    if is_named[switch] { switches.push(switch) }
  }

  switches
}

fn mark(edit is_named: [Bool; letter_count], switches: [Letter]) {
  claim every switch in 0..letter_count {
    is_named[switch] == ((old is_named)[switch] or switches.has(switch))
  }

  for switch in switches { is_named[switch] = true }
}

// Each hold of these switches that the self makes after tick 0 is made by an earlier self too.
spec fn is_spare(level: Level, plan: [Moves], switches: [Letter], who: Int) -> Bool {
  every switch in switches {
    every tick in 1..level.steps + 1 {
      not is_held(level, plan, who, tick, switch) or is_held(level, plan, who - 1, tick, switch)
    }
  }
}

// Counts the ticks from 1 to `last` at which the selves up to `newest` hold a switch.
spec fn ticks_held(level: Level, plan: [Moves], newest: Int, switch: Letter, last: Int) -> Int {
  claim 0 <= result <= max(last, 0)

  if last <= 0 or last > level.steps { return 0 }
  ticks_held(level, plan, newest, switch, last - 1)
    + Int(is_held(level, plan, newest, last, switch))
}

spec fn holds(level: Level, plan: [Moves], newest: Int, switches: [Letter]) -> Int {
  claim 0 <= result <= switches.size * level.steps

  switch = switches.last() else return 0
  holds(level, plan, newest, switches[..switches.size - 1])
    + ticks_held(level, plan, newest, switch, level.steps)
}

proof fn adds_ticks(level: Level, plan: [Moves], who: Int, switch: Letter, last: Int) {
  require 0 <= last <= level.steps

  spec earlier = ticks_held(level, plan, who - 1, switch, last)
  claim ticks_held(level, plan, who, switch, last) >= earlier
  claim ticks_held(level, plan, who, switch, last) > earlier or every tick in 1..last + 1 {
    not is_held(level, plan, who, tick, switch) or is_held(level, plan, who - 1, tick, switch)
  }

  if last > 0 { adds_ticks(level, plan, who, switch, last - 1) }
}

proof fn adds_holds(level: Level, plan: [Moves], who: Int, switches: [Letter]) {
  spec earlier = holds(level, plan, who - 1, switches)
  claim holds(level, plan, who, switches) >= earlier
  claim holds(level, plan, who, switches) > earlier or is_spare(level, plan, switches, who)

  if switches.last() is some(switch) {
    adds_holds(level, plan, who, switches[..switches.size - 1])
    adds_ticks(level, plan, who, switch, level.steps)
  }
}

// If none of the first few selves is spare, they make at least one hold each.
proof fn one_hold_each(level: Level, plan: [Moves], switches: [Letter], count: Int) {
  require count >= 0
  claim holds(level, plan, count - 1, switches) >= count
    or any who in 0..count { is_spare(level, plan, switches, who) }

  if count > 0 {
    one_hold_each(level, plan, switches, count - 1)
    adds_holds(level, plan, count - 1, switches)
  }
}

// Where a self of a plan was before a spare one was dropped.
spec fn place_before(who: Int, spare: Int) -> Int {
  if who < spare { who } else { who + 1 }
}

proof fn may_still_stand(
  level: Level,
  plan: [Moves],
  switches: [Letter],
  spare: Int,
  newest: Int,
  who: Int,
  tick: Size,
) {
  require wins(level, plan),
    needs_only(level, plan, switches),
    is_spare(level, plan, switches, spare)
  require 0 <= spare < plan.size - 1, 0 <= who <= newest < plan.size - 1, tick <= level.steps
  claim may_stand(level, plan.without(spare), newest, plan.without(spare)[who], tick)

  spec moves = plan[place_before(who, spare)]
  prove plan.without(spare)[who] == moves
  prove may_stand(level, plan, place_before(newest, spare), moves, tick)
  if tick > 0 {
    // Dropping the spare self adds no hold, and loses none that a door needs.
    prove every switch: Letter {
      (not is_held(level, plan.without(spare), newest, tick, switch)
          or is_held(level, plan, place_before(newest, spare), tick, switch))
        and (not switches.has(switch)
          or not is_held(level, plan, place_before(newest, spare), tick, switch)
          or is_held(level, plan.without(spare), newest, tick, switch))
    }
  }
}

proof fn wins_without(level: Level, plan: [Moves], switches: [Letter], spare: Int) {
  require wins(level, plan), needs_only(level, plan, switches)
  require 0 <= spare < plan.size - 1, is_spare(level, plan, switches, spare)
  claim wins(level, plan.without(spare))

  spec fewer = plan.without(spare)
  prove every newest in 0..fewer.size {
    every who in 0..newest + 1 {
      every tick in 0..level.steps + 1 { may_stand(level, fewer, newest, fewer[who], tick) }
    }
  } by {
    may_still_stand(level, plan, switches, spare, newest, who, tick)
  }
}

// A larger plan has a spare helper, and would win without it.
proof fn cannot_win(level: Level, switches: [Letter], most: Int, plan: [Moves]) {
  require are_all_that_matter(level, switches), are_too_few(level, most)
  require most == switches.size * level.steps + 1, plan.size <= 1 << 48
  claim not wins(level, plan)
  decreases plan.size

  if plan.size > most and wins(level, plan) {
    one_hold_each(level, plan, switches, plan.size - 1)
    prove every spare in 0..plan.size - 1 { not is_spare(level, plan, switches, spare) } by {
      if is_spare(level, plan, switches, spare) {
        wins_without(level, plan, switches, spare)
        cannot_win(level, switches, most, plan.without(spare))
      }
    }
  }
}
