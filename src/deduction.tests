import random
import /oracle/game
import /test/fixtures/drawn { Family }
import /test/fixtures/halls
import /test/fixtures/labyrinths
import ./level { Level }
import ./level_file
import ./model
import ./plan { Moves }
import ./solver { refereed_plan }

// Returns a plan with at most this many selves, which the referee has checked, if there is one.
fn deduced(map: Level, selves: Size, looks_per_turn: Int = 1 << 40) -> List<Moves>? {
  on = Board.new(map)
  var deduction = Deduction.new(selves)
  while deduction.can_win is none { _ = deduction.advance(on, looks_per_turn) }

  if deduction.can_win == false { return none }

  moves = refereed_plan(map, on, deduction.runs(on))
  expect moves.size <= selves
  moves
}

fn can_win(text: Str, selves: Size) -> Bool { deduced(level_file.parse(text), selves) is not none }

test "one self can hold two switches in turn, if there's time" {
  map = "  a\nb.@A.B*"
  expect can_win("steps 5\n{map}", 2) and not can_win("steps 4\n{map}", 2)
}

test "two selves can't each open the other's way" {
  expect not can_win("steps 9\n*B@Ab\n  a", 2) and can_win("steps 9\n*B@Ab\n  a", 3)
}

test "a later self can't shut a door on an earlier one" {
  map = "door B = !b\n*\nA\nb\n@Ba"
  expect can_win("steps 4\n{map}", 2) and not can_win("steps 3\n{map}", 4)
}

test "a plan has no self or step that does nothing" {
  map = level_file.parse("steps 30\ndoor B = !a\n.BBB.\n.a@A*\n.BB")
  expect deduced(map, 5) is some(moves)
    and moves.size == 2
    and moves[1].count(move => move != :wait) == 2
}

test "a self goes through doors sooner once its helper has stopped wandering" {
  // The features are the exit, a and A. Self 1 holds a at ticks 1, 3 and 4, and self 2 is in A
  // then.
  on = Board.new(level_file.parse("steps 5\n.a@AA*"))
  runs: List<Run> = [[0, 0b1_1010, 0], [0b10_0000, 0, 0b1_1010]]
  expect straightened(on, runs).map(run => on.moves_for(run))
    == [plan.parse_moves("L"), plan.parse_moves("..RRR")]
  expect straightened(on, straightened(on, runs)).map(run => on.moves_for(run))
    == [plan.parse_moves("L"), plan.parse_moves("RRR")]
}

test "it agrees with the plain solver, however its looks are shared among its turns" {
  set_time_limit(120s)
  var tally = [0, 0]
  for seed in 0..1500 {
    var rng = random.new(seed)
    text = drawn.level_with_exits(edit rng, max_cells: 10, max_steps: 10, chance: 0.1)
    map = level_file.parse(text)
    selves = rng.between(1, 3)
    can = model.can_win(map, selves)
    expect (seed, deduced(map, selves, rng.between(1, 5000)) is not none) == (seed, can)
    tally[Int(can)] += 1
  }

  expect tally.all(count => count > 300)
}

// Finds the shortest loop in which a number of selves can win, and asks about the one before it.
fn expect_tight(text: Str, selves: Size) -> Bool {
  var map = level_file.parse(text), low = 1, high = Int(map.steps)
  if deduced(map, selves) is none { return false }
  while low < high {
    map.steps = (low + high) / 2
    if deduced(map, selves) is none { low = map.steps + 1 } else { high = map.steps }
  }

  map.steps = max(low - 1, 1)
  expect low == 1 or (text, game.opinion(map, selves, max_conflicts: 100_000)) == (text, :no_plan)
  true
}

test "the second solver agrees with what it rules out, in loops that are only just too short" {
  set_time_limit(120s)
  var confirmed = 0
  for seed in 0..30 {
    var rng = random.new(seed)
    confirmed += Int(expect_tight(halls.hall(edit rng, 5, 4, steps: 30), 2 + seed % 3))
    for family in [Family.wide_labyrinth, :cramped, :small_warren] {
      confirmed += Int(expect_tight(drawn.level(family, seed), 4 + seed % 4))
    }
  }

  expect confirmed >= 50
}

test "a board that needs too many variables is never decided" {
  var rng = random.new(0)
  on = Board.new(level_file.parse(labyrinths.labyrinth(edit rng, 9, 63)))
  var deduction = Deduction.new(1000)
  _ = deduction.advance(on, 1 << 40)
  expect deduction.can_win is none and deduction.stops.is_empty()
}
