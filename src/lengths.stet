// What's known about a level at each length of loop. Whatever is learned at one length is passed on
// to the others that it's true of.
import ./board { Board }
import ./level { Level, Steps, is_same_map, max_steps, with_steps }
import ./plan { Moves }
import ./referee { are_too_few, needs_every_self }
import ./retiming { fits }
import ./search { Search }
import ./shortening { was_shortened }
import ./solver { Bounds, Verdict, are_backed, is_true }

// Neighboring lengths with the same answer. If the verdict has a plan, it's for the first of them.
pub data Row { first: Steps, last: Steps, verdict: Verdict }

// A map can be huge, so there's one level, whose steps are set to the length that's being worked
// on. The bounds for a loop of one step are first.
pub type Lengths { pub readonly level: Level, bounds: List<Bounds> }
  claim are_all_backed(@level, @bounds)

spec fn are_all_backed(level: Level, bounds: [Bounds]) -> Bool {
  bounds.size == max_steps
    and every index in 0..max_steps { are_backed(with_steps(level, index + 1), bounds[index]) }
}

spec fn are_all_too_few(level: Level, bounds: [Bounds]) -> Bool {
  bounds.size == max_steps and every index in 0..max_steps {
    are_too_few(with_steps(level, index + 1), bounds[index].ruled_out)
  }
}

// Every number of selves that's been ruled out really can't win.
pub spec fn Lengths.is_right(self) -> Bool { are_all_too_few(@level, @bounds) }

// Each plan was there before, or has been shortened since.
pub spec fn Lengths.adds_only_shortened(self, before: Lengths) -> Bool {
  every plan: List<Moves> {
    not @has(plan) or before.has(plan) or was_shortened(@level, plan)
  }
}

pub spec fn Lengths.has(self, plan: List<Moves>) -> Bool {
  any known in @bounds { known.best == plan }
}

// This is the one thing about a row that isn't proved. test/clock_opinion.stet tests it.
pub spec fn searches_were_right(level: Level) -> Bool {
  every Search.try_selves(_, on, selves, _) returned outcome {
    if outcome is :ruled_out { are_too_few(with_steps(level, on.steps), selves) }
  }
}

// Each length is in one row, and they go from the shortest to the longest.
pub spec fn cover(rows: [Row], longest: Int) -> Bool {
  (if rows.is_empty() {
    longest == 0
  } else {
    rows[0].first == 1 and rows[rows.size - 1].last == longest
  })
    and (every row in rows { row.first <= row.last })
    and every index in 1..rows.size { rows[index].first == rows[index - 1].last + 1 }
}

pub spec fn is_true_throughout(level: Level, row: Row) -> Bool {
  every steps in row.first..row.last + 1 { is_true(with_steps(level, steps), row.verdict) }
}

// The row's plan wins at each of its lengths, and needs every self to do so.
pub spec fn needs_every_self_throughout(level: Level, row: Row) -> Bool {
  every steps in row.first..row.last + 1 {
    if row.verdict is :minimum(plan) | :best_found(plan, _) {
      needs_every_self(with_steps(level, steps), plan)
    }
  }
}

pub fn Lengths.new(take level: Level) -> Lengths {
  claim is_same_map(result.level, old level) and result.is_right()
  claim every plan: List<Moves> { not result.has(plan) }

  var bounds = List<Bounds>()
  for steps in 1..max_steps + 1 {
    invariant is_same_map(level, old level) and bounds.size == steps - 1
    invariant every index, known in bounds {
      known.ruled_out == 0
        and known.best is none
        and are_backed(with_steps(old level, index + 1), known)
    }

    level.steps = steps
    bounds.push(Bounds.new(level))
  }

  Lengths { level, bounds }
}

pub fn Lengths.is_settled(self, steps: Steps) -> Bool { @bounds[steps - 1].is_settled() }

// Searches one length, and returns how many combinations it tried.
pub fn Lengths.narrow(edit self, steps: Steps, effort: Size) -> Int {
  claim is_same_map(@level, old @level) and @adds_only_shortened(old self)
  claim if searches_were_right(@level) and (old self).is_right() { @is_right() }
  claim before Search.try_selves(_, searched, _, _) {
    searched == Board.new(with_steps(old @level, steps))
  }

  claim before referee.first_fault(judged, _) { is_same_map(judged, old @level) }

  @level.steps = steps
  combinations = @bounds[steps - 1].narrow(@level, effort)
  learned = copy @bounds[steps - 1]
  share_ruling(edit @bounds, steps, learned.ruled_out)
  prove every index in 0..steps {
    not are_too_few(@level, learned.ruled_out)
      or are_too_few(with_steps(@level, index + 1), learned.ruled_out)
  } by {
    if are_too_few(@level, learned.ruled_out) {
      retiming.too_few_for_shorter(@level, steps, index + 1, learned.ruled_out)
    }
  }

  if learned.best is some(plan) {
    share_plan(edit @bounds, plan)
    prove every index in 0..max_steps {
      not fits(plan, index + 1) or needs_every_self(with_steps(@level, index + 1), plan)
    } by {
      if fits(plan, index + 1) {
        retiming.needs_every_self_wherever_it_fits(@level, plan, index + 1)
      }
    }
  }

  combinations
}

// Selves that are too few for one loop are too few for every shorter one.
fn share_ruling(edit bounds: [Bounds], steps: Steps, too_few: Size) {
  claim every index, was in old bounds {
    bounds[index] == Bounds {
      ..was,
      ruled_out: if index < steps { max(was.ruled_out, too_few) } else { was.ruled_out },
    }
  }

  for index in 0..steps {
    bounds[index].ruled_out = max(bounds[index].ruled_out, too_few)
  }
}

// A plan wins in every loop that has time for its moves, even one that's shorter than its own.
fn share_plan(edit bounds: [Bounds], plan: List<Moves>) {
  claim every index, was in old bounds {
    bounds[index] == was
      or (fits(plan, index + 1) and bounds[index] == Bounds { ..was, best: plan })
  }

  for index in 0..max_steps {
    is_better = bounds[index].best is not some(best) or plan.size < best.size
    if is_better and plan.all(moves => moves.size <= index + 1) { bounds[index].best = plan }
  }
}

pub fn Lengths.rows(self) -> List<Row> {
  claim cover(result, max_steps)
  claim every row in result { needs_every_self_throughout(@level, row) }
  claim every row in result {
    if row.verdict is :minimum(plan) | :best_found(plan, _) { @has(plan) }
  }

  claim if @is_right() {
    every row in result { is_true_throughout(@level, row) }
  }

  claim every index in 1..result.size {
    not is_same_answer(result[index - 1].verdict, result[index].verdict)
  }

  var rows = List<Row>()
  for steps in 1..max_steps + 1 {
    verdict = @bounds[steps - 1].verdict()
    if edit rows.last() is some(row) and is_same_answer(row.verdict, verdict) {
      proof extends(@level, row, steps, verdict)
      row.last = steps
    } else {
      rows.push(Row { first: steps, last: steps, verdict })
    }
  }

  rows
}

// The plans may differ, so long as they have as many selves.
fn is_same_answer(a: Verdict, b: Verdict) -> Bool {
  match a {
    :minimum(plan) => b is :minimum(other) and other.size == plan.size
    :best_found(plan, ruled_out) =>
      b is :best_found(other, too_few) and other.size == plan.size and too_few == ruled_out
    :impossible | :undecided(_) => a == b
  }
}

// The row's plan wins in the longer loop too, and the rest of the answer is the same.
proof fn extends(level: Level, row: Row, steps: Steps, verdict: Verdict) {
  require row.first <= row.last, steps == row.last + 1
  require needs_every_self_throughout(level, row), is_same_answer(row.verdict, verdict)
  claim needs_every_self_throughout(level, Row { ..row, last: steps })
  claim if is_true_throughout(level, row) and is_true(with_steps(level, steps), verdict) {
    is_true_throughout(level, Row { ..row, last: steps })
  }

  if row.verdict is :minimum(plan) | :best_found(plan, _) {
    retiming.needs_every_self_wherever_it_fits(with_steps(level, row.last), plan, steps)
  }
}
