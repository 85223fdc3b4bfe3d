// What's known about a level at each length of loop. Whatever is learned at one length is passed on
// to the others that it's true of.
import ./level { Level, Steps, max_steps }
import ./plan { Moves }
import ./solver { Bounds, Verdict }

// Neighboring lengths with the same answer. If the verdict has a plan, it's for the first of them.
pub data Row { first: Steps, last: Steps, verdict: Verdict }

// A map can be huge, so there's one level, whose steps are set to the length that's being worked
// on. The bounds for a loop of one step are first.
pub type Lengths { level: Level, bounds: List<Bounds> }

pub fn Lengths.new(take level: Level) -> Lengths {
  var bounds = List<Bounds>()
  for steps in 1..max_steps + 1 {
    level.steps = steps
    bounds.push(Bounds.new(level))
  }

  Lengths { level, bounds }
}

pub fn Lengths.is_settled(self, steps: Steps) -> Bool { @bounds[steps - 1].is_settled() }

// Searches one length, and returns how many combinations it tried.
pub fn Lengths.narrow(edit self, steps: Steps, effort: Size) -> Int {
  @level.steps = steps
  combinations = @bounds[steps - 1].narrow(@level, effort)
  learned = copy @bounds[steps - 1]
  share_ruling(edit @bounds, steps, learned.ruled_out)
  if learned.best is some(plan) { share_plan(edit @bounds, plan) }
  combinations
}

// Selves that are too few for one loop are too few for every shorter one.
fn share_ruling(edit bounds: [Bounds], steps: Steps, too_few: Size) {
  for index in 0..steps {
    bounds[index].ruled_out = max(bounds[index].ruled_out, too_few)
  }
}

// A plan wins in every loop that has time for its moves, even one that's shorter than its own.
fn share_plan(edit bounds: [Bounds], plan: List<Moves>) {
  for index in 0..max_steps {
    is_better = bounds[index].best is not some(best) or plan.size < best.size
    if is_better and plan.all(moves => moves.size <= index + 1) { bounds[index].best = plan }
  }
}

pub fn Lengths.rows(self) -> List<Row> {
  var rows = List<Row>()
  for steps in 1..max_steps + 1 {
    verdict = @bounds[steps - 1].verdict()
    if edit rows.last() is some(row) and is_same_answer(row.verdict, verdict) {
      row.last = steps
    } else {
      rows.push(Row { first: steps, last: steps, verdict })
    }
  }

  rows
}

// The plans may differ, so long as they have as many selves.
fn is_same_answer(a: Verdict, b: Verdict) -> Bool {
  match a {
    :minimum(plan) => b is :minimum(other) and other.size == plan.size
    :best_found(plan, ruled_out) =>
      b is :best_found(other, too_few) and other.size == plan.size and too_few == ruled_out
    :impossible | :undecided(_) => a == b
  }
}
