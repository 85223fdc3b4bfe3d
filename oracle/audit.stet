// Asks the second solver about what the real one rules out.
//
// A wrong ruling is easiest to catch where there are hardly any plans. So a level is tried with
// shorter loops too, and the second solver is asked about the longest loop in which the real one
// rules out each number of selves.
import /src/clock
import /src/level { Level, Steps }
import /src/level_file
import /src/solver
import ./game

const max_conflicts = 20_000
const any_number = Int.max_value()

pub data Tally {
  // For each ruling that the second solver agreed with, the number of selves.
  confirmed: List<Int> = [],
  impossible: Int = 0,
  too_hard: Int = 0,
  wrong: List<Text> = [],
}

pub fn Tally.audit(edit self, text: Str, effort: Size) {
  var map = level_file.parse(text), count = ruled_out(map, effort)
  while count != any_number {
    if count > 0 and @agrees(text, map, count) { @confirmed.push(count) }
    (map, count) = try_shorter(map, count, effort) else return
  }

  @audit_impossible(text, map)
}

// A search for one of clock's rows starts from what the others learned, as solve's never does. Each
// row's ruling is tried in its longest loop.
pub fn Tally.audit_chart(edit self, text: Str, effort: Size) {
  var map = level_file.parse(text)
  for row in clock.chart(map, effort).rows {
    map.steps = row.last
    count = ruled_out_by(row.verdict)
    if count == any_number {
      @audit_impossible(text, map)
    } else if count > 0 and @agrees(text, map, count) {
      @confirmed.push(count)
    }
  }
}

// It can't be asked about every number, so it gets a self for each door and one to spare.
fn Tally.audit_impossible(edit self, text: Str, map: Level) {
  doors = map.doors.count(door => not door.opened_by.is_empty())
  if @agrees(text, map, doors + 2) { @impossible += 1 }
}

// Returns the number of selves up to which the real solver says that there's no plan.
fn ruled_out(map: Level, effort: Size) -> Int { ruled_out_by(solver.solve(map, effort).verdict) }

fn ruled_out_by(verdict: solver.Verdict) -> Int {
  match verdict {
    :minimum(plan) => plan.size - 1
    :best_found(_, count) | :undecided(count) => count
    :impossible => any_number
  }
}

// Looks for the longest loop in which more selves are ruled out, by halving.
fn try_shorter(map: Level, count: Int, effort: Size) -> (Level, Int)? {
  var found: (Level, Int)? = none, low = 1, high = Int(map.steps)
  while low < high {
    shorter = Level { ..copy map, steps: Steps((low + high) / 2) }
    more = ruled_out(shorter, effort)
    if more > count {
      (found, low) = ((shorter, more), shorter.steps + 1)
    } else {
      high = shorter.steps
    }
  }

  found
}

fn Tally.agrees(edit self, text: Str, map: Level, too_few: Size) -> Bool {
  match game.opinion(map, too_few, max_conflicts) {
    :no_plan => return true
    :too_hard => @too_hard += 1
    :plan(_) => @wrong.push("{too_few} selves can win this in {map.steps} steps:\n{text}")
  }

  false
}

pub fn Tally.count_between(self, fewest: Int, most: Int) -> Int {
  @confirmed.count(selves => fewest <= selves <= most)
}

pub fn Tally.summary(self) -> Text {
  counts = [(1, 3), (4, 8), (9, 16), (17, 99)].map(((fewest, most)) => {
    "{@count_between(fewest, most)} for {fewest} to {most} selves"
  })

  totals = "Confirmed {counts.join(", ")} and {@impossible} for any. {@too_hard} were too hard."
  (@wrong + [totals]).join("\n")
}
