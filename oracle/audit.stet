// Asks the second solver about what the real one rules out.
//
// A wrong ruling is easiest to catch where there are hardly any plans. So a level is tried with
// shorter loops too, and the second solver is asked about the longest loop in which the real one
// rules out each number of selves.
import /src/clock
import /src/level { Level, Steps }
import /src/level_file
import /src/solver
import ./game
import ./verdicts { no_limit, range_of }

const max_conflicts = 20_000

pub data Tally {
  // For each ruling that the second solver agreed with, the number of selves.
  confirmed: List<Int> = [],
  impossible: Int = 0,
  too_hard: Int = 0,
  wrong: List<Text> = [],
}

pub fn Tally.audit(edit self, text: Str, effort: Size) {
  var map = level_file.parse(text), fewest = fewest_possible(map, effort)
  while fewest != no_limit {
    @audit_fewer_than(text, map, fewest)
    (map, fewest) = try_shorter(map, fewest, effort) else return
  }

  @audit_impossible(text, map)
}

// A search for one of clock's rows starts from what the others learned, as solve's never does. Each
// row's ruling is tried in its longest loop.
pub fn Tally.audit_chart(edit self, text: Str, effort: Size) {
  var map = level_file.parse(text)
  for row in clock.chart(map, effort).rows {
    map.steps = row.last
    fewest = range_of(row.verdict).low
    if fewest == no_limit {
      @audit_impossible(text, map)
    } else {
      @audit_fewer_than(text, map, fewest)
    }
  }
}

fn Tally.audit_fewer_than(edit self, text: Str, map: Level, fewest: Int) {
  if fewest > 1 and @agrees(text, map, fewest - 1) { @confirmed.push(fewest - 1) }
}

// It can't be asked about every number, so it gets a self for each door and one to spare.
fn Tally.audit_impossible(edit self, text: Str, map: Level) {
  doors = map.doors.count(door => not door.opened_by.is_empty())
  if @agrees(text, map, doors + 2) { @impossible += 1 }
}

// Returns the smallest number of selves that the real solver doesn't rule out.
fn fewest_possible(map: Level, effort: Size) -> Int {
  range_of(solver.solve(map, effort).verdict).low
}

// Looks for the longest loop in which more selves are ruled out, by halving.
fn try_shorter(map: Level, fewest: Int, effort: Size) -> (Level, Int)? {
  var found: (Level, Int)? = none, low = 1, high = Int(map.steps)
  while low < high {
    shorter = Level { ..copy map, steps: Steps((low + high) / 2) }
    more = fewest_possible(shorter, effort)
    if more > fewest {
      (found, low) = ((shorter, more), shorter.steps + 1)
    } else {
      high = shorter.steps
    }
  }

  found
}

fn Tally.agrees(edit self, text: Str, map: Level, too_few: Size) -> Bool {
  match game.opinion(map, too_few, max_conflicts) {
    :no_plan => return true
    :too_hard => @too_hard += 1
    :plan(_) => @wrong.push("{too_few} selves can win this in {map.steps} steps:\n{text}")
  }

  false
}

pub fn Tally.count_between(self, fewest: Int, most: Int) -> Int {
  @confirmed.count(selves => fewest <= selves <= most)
}

pub fn Tally.summary(self) -> Text {
  counts = [(1, 3), (4, 8), (9, 16), (17, 99)].map(((fewest, most)) => {
    "{@count_between(fewest, most)} for {fewest} to {most} selves"
  })

  totals = "Confirmed {counts.join(", ")} and {@impossible} for any. {@too_hard} were too hard."
  (@wrong + [totals]).join("\n")
}
