// What the commands print, in terms of the rules. This is only for claims, and is never built.
import ./lengths { Row }
import ./level { Letter, Level, Tile, letter_count }
import ./plan { Moves, spelling }
import ./referee { Fault, is_open, tile_at }
import ./solver { Answer, Verdict }

pub spec fn answer(level: Level, found: Answer) -> [u8] {
  noun = if found.combinations == 1 { "combination" } else { "combinations" }
  summary = headline(found.verdict)
    + "\nTried "
    + decimal_with_commas(found.combinations)
    + " "
    + noun
    + " of runs.\n"
  match found.verdict {
    :minimum(plan) | :best_found(plan, _) =>
      summary + "\n" + listing(plan) + "\n" + timeline(level, plan)
    :impossible | :undecided(_) => summary
  }
}

pub spec fn headline(verdict: Verdict) -> [u8] {
  match verdict {
    :minimum(plan) => "Solved with " + selves(plan.size) + ", which is the minimum."
    :best_found(plan, ruled_out) => "Solved with " + selves(plan.size) + ". " + doubt(ruled_out)
    :impossible => "No number of selves can solve this level.".bytes
    :undecided(ruled_out) => "No plan was found. " + doubt(ruled_out)
  }
}

pub spec fn doubt(ruled_out: Int) -> [u8] {
  "The effort ran out before " + selves(ruled_out + 1) + " could be ruled out."
}

pub spec fn selves(count: Int) -> [u8] {
  decimal_with_commas(count) + if count == 1 { " self" } else { " selves" }
}

pub spec fn listing(plan: [Moves]) -> [u8] { "Moves\n" + move_rows(plan) }

pub spec fn move_rows(plan: [Moves]) -> [u8] {
  range_list(0, plan.size).flat_map(who => {
    row(plan, self_name(who), if plan[who].is_empty() { "." } else { spelling(plan[who]) })
  })
}

// It shows the last loop, up to the last move.
pub spec fn timeline(level: Level, plan: [Moves]) -> [u8] {
  last = plan.map(moves => moves.size).max() else 0
  "Timeline\n"
    + row(plan, "tick", ruler(last))
    + self_rows(level, plan, last)
    + door_rows(level, plan, last)
}

pub spec fn ruler(last: Int) -> [u8] {
  range_list(0, last / 5).flat_map(mark => signed_decimal(5 * mark).pad_end(5, ' '))
    + signed_decimal(last / 5 * 5)
}

pub spec fn self_rows(level: Level, plan: [Moves], last: Int) -> [u8] {
  range_list(0, plan.size)
    .flat_map(who => { row(plan, self_name(who), track(level, plan[who], last)) })
}

// What a self stands on, at each tick up to the last.
pub spec fn track(level: Level, moves: Moves, last: Int) -> [u8] {
  if last < 0 or last > 1 << 56 { return [] }
  track(level, moves, last - 1) + [symbol(tile_at(level, moves, last))]
}

// There's one for each door that's drawn.
pub spec fn door_rows(level: Level, plan: [Moves], last: Int) -> [u8] {
  range_list(0, letter_count).flat_map(door => door_row(level, plan, door, last))
}

pub spec fn door_row(level: Level, plan: [Moves], door: Letter, last: Int) -> [u8] {
  if every tiles in level.rows { not tiles.has(:door(door)) } { return [] }
  row(plan, door_name(door), states(level, plan, door, last))
}

pub spec fn states(level: Level, plan: [Moves], door: Letter, last: Int) -> [u8] {
  if last < 0 or last > 1 << 56 { return [] }
  states(level, plan, door, last - 1)
    + if is_open(level, plan, plan.size - 1, last, door) { "_" } else { "#" }
}

// The labels are padded to two more than the last self's.
pub spec fn row(plan: [Moves], label: [u8], content: [u8]) -> [u8] {
  "  " + label.pad_end(self_name(plan.size - 1).size + 2, ' ') + content + "\n"
}

pub spec fn self_name(who: Int) -> [u8] { "self " + signed_decimal(who + 1) }

pub spec fn door_name(door: Letter) -> [u8] { "door " + [symbol(:door(door))] }

pub spec fn symbol(tile: Tile) -> u8 {
  match tile {
    :wall => '#'
    :floor => '.'
    :exit => '*'
    :switch(letter) => 'a' + u8(letter)
    :door(letter) => 'A' + u8(letter)
  }
}

pub spec fn length_table(rows: [Row], own: Int) -> [u8] {
  rows.flat_map(entry => table_line(entry, own))
}

pub spec fn table_line(entry: Row, own: Int) -> [u8] {
  from = if entry.first == entry.last { "".bytes } else { signed_decimal(entry.first) + " to " }
  is_own = entry.first <= own and own <= entry.last
  mark = if is_own { " (this level has " + signed_decimal(own) + ")" } else { "".bytes }
  from + steps(entry.last) + ": " + fewest(entry.verdict) + mark + "\n"
}

pub spec fn fewest(verdict: Verdict) -> [u8] {
  match verdict {
    :minimum(plan) => selves(plan.size)
    :best_found(plan, ruled_out) =>
      decimal_with_commas(ruled_out + 1) + " to " + selves(plan.size) + ", not settled"
    :impossible => "no number of selves".bytes
    :undecided(ruled_out) =>
      decimal_with_commas(ruled_out + 1) + " or more selves, if any, not settled"
  }
}

pub spec fn plans(rows: [Row]) -> [u8] { rows.flat_map(entry => plan_section(entry)) }

pub spec fn plan_section(entry: Row) -> [u8] {
  :minimum(plan) | :best_found(plan, _) = entry.verdict else return []
  "\nMoves for " + steps(entry.first) + "\n" + move_rows(plan)
}

pub spec fn steps(count: Int) -> [u8] {
  decimal_with_commas(count) + if count == 1 { " step" } else { " steps" }
}

pub spec fn rejection(level: Level, fault: Fault) -> [u8] {
  match fault {
    :too_many_moves(who) => "Rejected: "
      + self_name(who)
      + " has more moves than the loop's "
      + decimal_with_commas(level.steps)
      + if level.steps == 1 { " step." } else { " steps." }
    :hits_wall(who, tick) => "Rejected: " + self_name(who) + " walks into a wall" + at(tick)
    :locked_out(who, tick, door) =>
      "Rejected: " + door_name(door) + " isn't open for " + self_name(who) + at(tick)
    :paradox(who, tick, door, culprit) => "Paradox: "
      + self_name(culprit)
      + " shuts "
      + door_name(door)
      + " on "
      + self_name(who)
      + at(tick)
    :no_escape => "Rejected: the last self isn't on an exit when the clock resets.".bytes
  }
}

pub spec fn at(tick: Int) -> [u8] { " at tick " + signed_decimal(tick) + "." }
