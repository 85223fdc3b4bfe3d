// Puts results into words. People count selves and loops from 1.
import ./lengths { Row }
import ./level { Letter, Level, Steps, Tile, door_name, letter_count, switch_name }
import ./plan { Moves, moves_text }
import ./printout
import ./referee { Fault }
import ./solver { Answer, Verdict }

pub fn answer_text(level: Level, answer: Answer) -> Text {
  claim result == printout.answer(level, answer)

  noun = if answer.combinations == 1 { "combination" } else { "combinations" }
  summary =
    "{headline(answer.verdict)}\nTried {answer.combinations.with_commas()} {noun} of runs.\n"
  match answer.verdict {
    :minimum(plan) | :best_found(plan, _) => "{summary}\n{listing(plan)}\n{timeline(level, plan)}"
    :impossible | :undecided(_) => summary
  }
}

fn headline(verdict: Verdict) -> Text {
  claim result == printout.headline(verdict)

  match verdict {
    :minimum(plan) => "Solved with {selves_text(plan.size)}, which is the minimum."
    :best_found(plan, ruled_out) => "Solved with {selves_text(plan.size)}. The effort ran out before {selves_text(ruled_out + 1)} could be ruled out."
    :impossible => "No number of selves can solve this level."
    :undecided(ruled_out) => "No plan was found. The effort ran out before {selves_text(ruled_out + 1)} could be ruled out."
  }
}

fn listing(plan: [Moves]) -> Text {
  claim result == printout.listing(plan)

  "Moves\n{move_rows(plan)}"
}

fn move_rows(plan: [Moves]) -> Text {
  claim result == printout.move_rows(plan)

  var rows = ""
  for who, moves in plan { rows.add(row(plan, "self {who + 1}", moves_text(moves))) }
  rows
}

// Draws the last loop, with a column for each tick until all is still.
fn timeline(level: Level, plan: [Moves]) -> Text {
  claim result == printout.timeline(level, plan)

  last_tick = plan.map(moves => moves.size).max() else panic("a plan has a self")
  scale = row(plan, "tick", ruler(last_tick))
  "Timeline\n{scale}{self_rows(level, plan, last_tick)}{door_rows(level, plan, last_tick)}"
}

fn ruler(last_tick: Size) -> Text {
  claim result == printout.ruler(last_tick)

  var text = ""
  for mark in 0..last_tick / 5 { text.add("{5 * mark}".pad_end(5)) }
  "{text}{last_tick / 5 * 5}"
}

fn self_rows(level: Level, plan: [Moves], last_tick: Size) -> Text {
  claim result == printout.self_rows(level, plan, last_tick)

  var rows = ""
  for who, moves in plan {
    rows.add(row(plan, "self {who + 1}", track(level, moves, last_tick)))
  }

  rows
}

fn track(level: Level, moves: Moves, last_tick: Size) -> Text {
  claim result == printout.track(level, moves, last_tick)

  var text = ""
  for tick in 0..last_tick + 1 {
    text.push_char(tile_symbol(referee.tile_under(level, moves, tick)))
  }

  text
}

fn door_rows(level: Level, plan: [Moves], last_tick: Size) -> Text {
  claim result == printout.door_rows(level, plan, last_tick)

  var rows = ""
  for door in 0..letter_count { rows.add(door_row(level, plan, door, last_tick)) }
  rows
}

// It's empty for a door that isn't drawn.
fn door_row(level: Level, plan: [Moves], door: Letter, last_tick: Size) -> Text {
  claim result == printout.door_row(level, plan, door, last_tick)

  if not level.rows.any(tiles => tiles.has(:door(door))) { return "" }

  var states = ""
  for tick in 0..last_tick + 1 {
    invariant states == printout.states(level, plan, door, tick - 1)

    states.push(
      if referee.door_is_open(level, plan, plan.size - 1, tick, door) { '_' } else { '#' }
    )
  }

  row(plan, "door {door_name(door)}", states)
}

fn row(plan: [Moves], label: Str, content: Str) -> Text {
  claim result == printout.row(plan, label, content)

  "  {label.pad_end("self {plan.size}  ".size)}{content}\n"
}

fn tile_symbol(tile: Tile) -> Char {
  claim Int(result) == printout.symbol(tile)

  match tile {
    :wall => '#'
    :floor => '.'
    :exit => '*'
    :switch(letter) => switch_name(letter)
    :door(letter) => door_name(letter)
  }
}

// `own` is the level's own length of loop.
pub fn table_text(rows: [Row], own: Steps) -> Text {
  claim result == printout.length_table(rows, own)

  var text = ""
  for entry in rows { text.add(table_line(entry, own)) }
  text
}

fn table_line(entry: Row, own: Steps) -> Text {
  claim result == printout.table_line(entry, own)

  from = if entry.first == entry.last { "" } else { "{entry.first} to " }
  mark = if entry.first <= own <= entry.last { " (this level has {own})" } else { "" }
  "{from}{steps_text(entry.last)}: {fewest_text(entry.verdict)}{mark}\n"
}

fn fewest_text(verdict: Verdict) -> Text {
  claim result == printout.fewest(verdict)

  match verdict {
    :minimum(plan) => selves_text(plan.size)
    :best_found(plan, ruled_out) =>
      "{(ruled_out + 1).with_commas()} to {selves_text(plan.size)}, not settled"
    :impossible => "no number of selves"
    :undecided(ruled_out) => "{(ruled_out + 1).with_commas()} or more selves, if any, not settled"
  }
}

pub fn plans_text(rows: [Row]) -> Text {
  claim result == printout.plans(rows)

  var text = ""
  for entry in rows { text.add(plan_section(entry)) }
  text
}

// It's empty for a row that has no plan.
fn plan_section(entry: Row) -> Text {
  claim result == printout.plan_section(entry)

  match entry.verdict {
    :minimum(plan) | :best_found(plan, _) =>
      "\nMoves for {steps_text(entry.first)}\n{move_rows(plan)}"
    :impossible | :undecided(_) => ""
  }
}

fn steps_text(steps: Steps) -> Text {
  claim result == printout.steps(steps)

  steps.with_noun("step", "steps")
}

pub fn fault_text(level: Level, fault: Fault) -> Text {
  claim result == printout.rejection(level, fault)

  match fault {
    :too_many_moves(who) => "Rejected: self {who + 1} has more moves than the loop's {level.steps.with_noun("step", "steps")}."
    :hits_wall(who, tick) => "Rejected: self {who + 1} walks into a wall at tick {tick}."
    :locked_out(who, tick, door) =>
      "Rejected: door {door_name(door)} isn't open for self {who + 1} at tick {tick}."
    :paradox(who, tick, door, culprit) =>
      "Paradox: self {culprit + 1} shuts door {door_name(door)} on self {who + 1} at tick {tick}."
    :no_escape => "Rejected: the last self isn't on an exit when the clock resets."
  }
}

pub fn selves_text(count: Int) -> Text {
  claim result == printout.selves(count)

  count.with_noun("self", "selves")
}
