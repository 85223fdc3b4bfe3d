import /oracle/verdicts { Range, range_of }
import /test/fixtures/drawn { Family }
import /test/fixtures/written { crowded }
import ./level_file
import ./model
import ./referee
import ./solver

fn Chart.range_at(self, steps: Steps) -> Range {
  row = @rows.first_where(row => row.first <= steps <= row.last) else panic("no row has {steps}")
  range_of(row.verdict)
}

fn Chart.is_settled(self) -> Bool { @rows.all(row => row.verdict is :minimum(_) | :impossible) }

fn lasting(map: Level, steps: Steps) -> Level { Level { ..copy map, steps } }

// Tests all that can be told of a chart without solving the level.
fn expect_sound(map: Level, found: Chart, effort: Size) {
  expect found.combinations <= effort and (found.is_settled() or found.combinations == effort)
  expect found.rows[0].first == 1 and found.rows[found.rows.size - 1].last == max_steps
  for index in 1..found.rows.size {
    (shorter, longer) = (found.rows[index - 1], found.rows[index])
    (before, after) = (range_of(shorter.verdict), range_of(longer.verdict))
    expect longer.first == shorter.last + 1
    expect after != before and after.low <= before.low and after.high <= before.high
  }

  for row in found.rows {
    :minimum(plan) | :best_found(plan, _) = row.verdict else continue
    for steps in row.first..=row.last {
      expect referee.first_fault(lasting(map, steps), plan) is none
    }
  }
}

test "every length gets the answer that solve gives it" {
  set_time_limit(120s)
  family = each(Family.labyrinth, :cramped, :small_warren)
  map = level_file.parse(drawn.level(family, each(0..6)))
  found = chart(map, 1_000_000)
  expect_sound(map, found, 1_000_000)
  expect found.is_settled()
  for steps in 1..=max_steps {
    expect found.range_at(steps) == range_of(solver.solve(lasting(map, steps), 1_000_000).verdict)
  }
}

test "however little effort it has, every row is true" (seed: u32, effort: u8) {
  map = level_file.parse(drawn.level_needing_help(seed, max_cells: 8, max_steps: 7))
  found = chart(map, effort)
  expect_sound(map, found, effort)

  // The plain solver is too slow for more than three selves.
  for row in found.rows {
    for selves in 1..=min(range_of(row.verdict).low - 1, 3) {
      expect not model.can_win(lasting(map, row.last), selves)
    }
  }
}

test "hard long loops don't use up the effort that short ones need" {
  // Ruling out 5 selves takes 100 combinations in 11 steps, and over twice as many for each step
  // more.
  map = level_file.parse(crowded)
  found = chart(map, 30_000)
  expect_sound(map, found, 30_000)
  for steps in 11..=14 { expect found.range_at(steps) == Range { low: 6, high: 6 } }
  longest = found.range_at(max_steps)
  expect 1 < longest.low < longest.high == 6
}

test "hard short loops don't use up the effort that long ones need" {
  // This adds a way round all the doors, for one self in a long loop.
  map = level_file.parse(crowded + "  .           .\n".repeat(20) + "  .............")
  found = chart(map, 30_000)
  expect_sound(map, found, 30_000)
  expect not found.is_settled() and found.range_at(max_steps) == Range { low: 1, high: 1 }
}

test "the level's own length makes no difference" {
  map = level_file.parse(crowded)
  expect chart(lasting(map, each(1, 63)), 2000) == chart(map, 2000)
}
