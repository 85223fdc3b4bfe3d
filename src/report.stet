// Puts results into words. People count selves and loops from 1.
import ./level { Level, Tile, door_name, letter_count, switch_name }
import ./plan { Moves, moves_text }
import ./referee { Fault }
import ./solver { Answer }

pub fn answer_text(level: Level, answer: Answer) -> Text {
  headline: Text = match answer.verdict {
    :minimum(plan) => "Solved with {selves_text(plan.size)}, which is the minimum."
    :best_found(plan, ruled_out) => "Solved with {selves_text(plan.size)}. The effort ran out before {selves_text(ruled_out + 1)} could be ruled out."
    :impossible => "No number of selves can solve this level."
    :undecided(ruled_out) => "No plan was found. The effort ran out before {selves_text(ruled_out + 1)} could be ruled out."
  }

  noun = if answer.combinations == 1 { "combination" } else { "combinations" }
  summary = "{headline}\nTried {answer.combinations.with_commas()} {noun} of runs.\n"
  match answer.verdict {
    :minimum(plan) | :best_found(plan, _) => "{summary}\n{plan_text(level, plan)}"
    :impossible | :undecided(_) => summary
  }
}

// Lists the moves, and then draws the last loop, with a column for each tick until all is still.
pub fn plan_text(level: Level, plan: [Moves]) -> Text {
  last_tick = plan.map(moves => moves.size).max() else panic("a plan has a self")
  width = "self {plan.size}  ".size

  var text = "Moves\n"
  for who, moves in plan {
    text.add("  {"self {who + 1}".pad_end(width)}{moves_text(moves)}\n")
  }

  var ruler = ""
  for tick in 0..=last_tick by 5 { ruler = "{ruler.pad_end(tick)}{tick}" }
  text.add("\nTimeline\n  {"tick".pad_end(width)}{ruler}\n")

  for who, moves in plan {
    text.add(timeline_row("self {who + 1}".pad_end(width), last_tick, tick => {
      tile_symbol(referee.tile_under(level, moves, tick))
    }))
  }

  for door in 0..letter_count {
    if not level.rows.any(row => row.has(:door(door))) { continue }
    text.add(timeline_row("door {door_name(door)}".pad_end(width), last_tick, tick => {
      if referee.door_is_open(level, plan, plan.size - 1, tick, door) { '_' } else { '#' }
    }))
  }

  text
}

fn timeline_row(label: Str, last_tick: Size, symbol_at: fn(Size) -> Char) -> Text {
  var row = "  {label}"
  for tick in 0..=last_tick { row.push_char(symbol_at(tick)) }
  row + "\n"
}

fn tile_symbol(tile: Tile) -> Char {
  match tile {
    :wall => '#'
    :floor => '.'
    :exit => '*'
    :switch(letter) => switch_name(letter)
    :door(letter) => door_name(letter)
  }
}

pub fn fault_text(level: Level, fault: Fault) -> Text {
  match fault {
    :too_many_moves(who) => "Rejected: self {who + 1} has more moves than the loop's {level.steps.with_noun("step", "steps")}."
    :hits_wall(who, tick) => "Rejected: self {who + 1} walks into a wall at tick {tick}."
    :locked_out(who, tick, door) =>
      "Rejected: door {door_name(door)} isn't open for self {who + 1} at tick {tick}."
    :paradox(who, tick, door, culprit) =>
      "Paradox: self {culprit + 1} shuts door {door_name(door)} on self {who + 1} at tick {tick}."
    :no_escape => "Rejected: the last self isn't on an exit when the clock resets."
  }
}

pub fn selves_text(count: Int) -> Text { count.with_noun("self", "selves") }
