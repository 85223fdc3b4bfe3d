import random
import /test/fixtures/cramped
import ./level { Level }
import ./level_file
import ./plan { Move, Moves }
import ./referee

fn complete_runs(on: Board, demands: Demands) -> List<Run> {
  var lister = RunLister.new(on), runs = List<Run>()
  lister.start(on, demands, on.no_ticks())
  while lister.next(on) is some(found) {
    match found {
      :partial(_) => lister.follow(on)
      :complete => runs.push(lister.run)
    }
  }

  runs
}

fn escapes(text: Str) -> List<Run> {
  on = Board.new(level_file.parse(text))
  complete_runs(on, Demands.escape(on))
}

test "all the ways across an open room are one run" {
  expect escapes("steps 20\n@....\n.....\n....*") == [[1 << 20]]
}

test "a door gives one run for each tick, however wide it is" {
  expect escapes("steps 5\n.A.\n@A*\naA.")
    == [1, 2, 3, 4].map(tick => [0b10_0000, 0, u64(1) << tick].list())
}

test "a door that leads nowhere new isn't used" { expect escapes("steps 9\na@.*\n.A..").size == 1 }

test "a self that has held a shutting switch gets off it" {
  // The features are the exit, b and B. The only ways off b are back onto b or into B.
  on = Board.new(level_file.parse("steps 3\ndoor B = !b\n*@Bb"))
  demands = Demands { wanted: [0, 0b0100, 0], barred: [0, 0b1000, 0b0100] }
  expect complete_runs(on, demands) == [[0, 0b0100, 0b1010]]
}

test "a self may pass up a gain that would trap it" {
  // The features are the exit, b, c and B. A self on c at tick 2 has nowhere to be at tick 3.
  on = Board.new(level_file.parse("steps 3\ndoor B = !b !c\nB*@bc"))
  demands = Demands { wanted: [0, 0b0010, 0b0100, 0], barred: [0, 0b1000, 0b1000, 0] }
  expect complete_runs(on, demands) == [[0, 0b0010, 0, 0]]
}

// The plain version: every walk, a move at a time.
fn all_walks(map: Level) -> List<Moves> {
  var walks: List<Moves> = [[]]
  for tick in 1..=map.steps {
    walks = walks
      .flat_map(walk => Move.all.map(move => walk + [move]))
      .filter(walk => referee.tile_under(map, walk, tick) != :wall)
  }

  walks
}

// A safe feature only counts at the ticks when it's wanted.
fn masks_of(map: Level, on: Board, demands: Demands, walk: Moves) -> Run {
  List.filled_by(on.features.size, feature => {
    var mask: Ticks = 0
    for tick in 0..=map.steps {
      if referee.tile_under(map, walk, tick) == on.features[feature].tile { mask |= u64(1) << tick }
    }

    if feature < on.first_unsafe { mask & demands.wanted[feature] } else { mask }
  })
}

// Says whether `run` gains all that `other` does, and has no cost that `other` doesn't.
fn is_as_good(run: Run, other: Run, demands: Demands) -> Bool {
  for feature, wanted in demands.wanted {
    if other[feature] & wanted & ~run[feature] != 0 { return false }
    if run[feature] & ~wanted & ~other[feature] != 0 { return false }
  }

  true
}

fn overlap(a: [Ticks], b: [Ticks]) -> Bool {
  List.filled_by(a.size, feature => a[feature] & b[feature]).any(both => both != 0)
}

test "each listed run is a real walk, and each useful walk has a listed run as good" (seed: u32) {
  var rng = random.new(seed)
  map = level_file.parse(cramped.random_level(edit rng, max_cells: 9, max_steps: 5))
  on = Board.new(map)
  var demands = Demands.nothing(on)
  for feature in 0..on.features.size {
    clock = ticks.before(on.steps + 1)
    if feature < on.first_door { demands.wanted[feature] = rng.next() & rng.next() & clock }
    if feature >= on.first_unsafe {
      demands.barred[feature] = rng.next() & rng.next() & ~demands.wanted[feature]
    }
  }

  runs = complete_runs(on, demands)
  expect Set.of(runs).size == runs.size
  for run in runs {
    moves = on.moves_for(run) else panic("no walk makes {run}")
    expect is_as_good(masks_of(map, on, demands, moves), run, demands)
    expect overlap(run, demands.wanted) and not overlap(run, demands.barred)
  }

  for walk in all_walks(map) {
    masks = masks_of(map, on, demands, walk)
    if overlap(masks, demands.wanted) and not overlap(masks, demands.barred) {
      expect runs.any(run => is_as_good(run, masks, demands))
    }
  }
}

test "a self doesn't start down a dead end, or a way that's too long" {
  on = Board.new(level_file.parse("steps 5\na@.*\n.A.A\n#A#A\n#.AA"))
  var lister = RunLister.new(on)
  lister.start(on, Demands.escape(on), on.no_ticks())
  expect lister.next(on) == :partial(Stop { feature: board.exit, tick: 5 })
  expect lister.next(on) is none
}
