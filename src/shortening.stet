// Leaves out the pointless moves that earlier selves make once their work is done.
import ./lengths { Row }
import ./level { Level }
import ./plan { Moves }
import ./referee { Fault, first_fault, tile_under }
import ./solver { Verdict }

// This is for a finished table. A shortened plan may fit a shorter loop, so one that was cut any
// sooner could change the rows.
pub fn shorten_rows(level: Level, rows: [Row]) -> List<Row> {
  rows.map(row => shorten_row(level, row))
}

fn shorten_row(level: Level, row: Row) -> Row {
  Row { ..row, verdict: shorten_verdict(Level { ..level, steps: row.first }, row.verdict) }
}

pub fn shorten_verdict(level: Level, verdict: Verdict) -> Verdict {
  match verdict {
    :minimum(found) => :minimum(shorten(level, found))
    :best_found(found, ruled_out) => :best_found(shorten(level, found), ruled_out)
    :impossible | :undecided(_) => verdict
  }
}

// Takes a plan that wins. Every self is first stopped at its last work, and then given back moves
// while it's in the way. Cutting one self at a time would miss two that move only for each other.
fn shorten(level: Level, found: [Moves]) -> List<Moves> {
  fewest = List.filled_by(found.size, who => fewest_moves(level, found, who))
  var plan = List.filled_by(found.size, who => copy found[who][..fewest[who]])
  while first_fault(level, plan) is some(fault) {
    who = stopped_too_soon(level, found, plan, fault) else panic("a plan lost, but not by a cut")
    plan[who] = with_next_move(found[who], plan[who].size)
  }

  // A self may have moved on from a door where it can stay, now that the others have moved too.
  while cut_one_self(level, plan, fewest) is some(shorter) { plan = shorter }
  plan
}

// The number of moves that a self keeps even if the plan would win without them.
fn fewest_moves(level: Level, found: [Moves], who: Size) -> Size {
  require who < found.size

  if who == found.size - 1 { return found[who].size }

  var count = min(last_work(level, found, who), found[who].size)
  while count > 0 and found[who][count - 1] == :wait { count -= 1 }
  count
}

// It's 0 for a self that never works.
fn last_work(level: Level, plan: [Moves], who: Size) -> Size {
  require who < plan.size

  for tick in reverse 1..level.steps + 1 {
    :switch(switch) = tile_under(level, plan[who], tick) else continue
    for later in who + 1..plan.size {
      :door(door) = tile_under(level, plan[later], tick) else continue
      if level.doors[door].opened_by.has(switch) { return tick }
    }
  }

  0
}

// No work is ever cut, so a door can be shut on a self for only two reasons: it has stopped in that
// door, or a self has stopped on a switch that shuts it.
fn stopped_too_soon(level: Level, found: [Moves], plan: [Moves], fault: Fault) -> Size? {
  :locked_out(who, tick, door) | :paradox(who, tick, door, _) = fault else return none
  if tile_under(level, found[who], tick) != :door(door) { return who }

  plan.find_where(moves => {
    tile_under(level, moves, tick) is :switch(switch) and level.doors[door].shut_by.has(switch)
  })
}

// The first `count` moves, and the rest as far as the next that isn't a wait.
fn with_next_move(moves: Moves, count: Size) -> Moves {
  var next = count
  while moves[next] == :wait { next += 1 }
  copy moves[..next + 1]
}

// Looks for a self that can stop sooner, and returns the plan in which it does.
fn cut_one_self(level: Level, plan: [Moves], fewest: [Size]) -> List<Moves>? {
  require fewest.size == plan.size

  for who, moves in plan {
    for count in fewest[who]..moves.size {
      if count > 0 and moves[count - 1] == :wait { continue }

      var shorter = copy plan
      shorter[who].truncate(count)
      if first_fault(level, shorter) is none { return shorter }
    }
  }

  none
}
