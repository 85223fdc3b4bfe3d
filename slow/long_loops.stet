// Tests that looking ahead for a self takes little longer in a long loop than in a short one, even
// with no floor to wait on. It goes by the clock, so the gate leaves it to `stet run`.
import random
import /src/board { Board }
import /src/demands { Demands }
import /src/level { Steps }
import /src/level_file
import /src/runs { RunLister }
import /src/ticks

// Each of these makes most of its work for a different part of the look ahead.
type Job = gains | traps | reach

// Door Z leads to a corridor of doors and of switches that shut them.
fn corridor(seed: Int, steps: Steps) -> Board {
  var rng = random.new(seed), cells = copy "abAB".bytes
  for _ in 0..rng.below(12) { cells.push(cells[rng.below(4)]) }
  rng.shuffle(edit cells)
  rules = "door A = !a\ndoor B = !b\ndoor Z = !a"
  Board.new(level_file.parse("steps {steps}\n{rules}\n*@Z{cells.utf8_lossy()}"))
}

// A self has to get in at once, and to hold a switch at the end.
fn demands_for(job: Job, on: Board) -> Demands {
  var demands = Demands.hold_switch(on, on.first_unsafe, on.steps)
  if job is :traps { demands.barred.fill(ticks.only(on.steps)) }
  demands.barred[on.features.size - 1] = ~ticks.only(1)
  demands
}

fn time_for(job: Job, steps: Steps) -> Duration {
  var total = 0s
  for seed in 0..200 {
    on = corridor(seed, steps)
    demands = demands_for(job, on)
    var lister = RunLister.new(on)
    closed = demands.barred
    start = Clock.monotonic()
    for _ in 0..500 {
      if job is :reach { _ = lister.reach(on, closed) } else { lister.start(on, demands, closed) }
    }

    total += Clock.monotonic() - start
  }

  total
}

fn main() -> u8 {
  var code: u8 = 0
  for job in Job.all {
    (short, long) = (time_for(job, 20), time_for(job, 63))
    Console.print("{job.name}: {short.ms()} ms for 20 steps, and {long.ms()} ms for 63")
    if long > short * 3 / 2 { code = 1 }
  }

  code
}
