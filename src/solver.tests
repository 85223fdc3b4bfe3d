import /oracle/verdicts { range_of }
import /test/fixtures/drawn { Family }
import /test/fixtures/written
import ./level_file
import ./model

fn verdict_on(text: Str, effort: Size = 1_000_000) -> Verdict {
  solve(level_file.parse(text), effort).verdict
}

// Levels that have a plan.

test "a level with no doors takes one self" {
  expect verdict_on("steps 5\n@.*") == :minimum([[:right, :right]])
}

test "a door with three switches takes three helpers" {
  expect verdict_on("steps 4\ndoor A = a b c\n b\na@AAA*\n c") is :minimum(plan) and plan.size == 4
}

test "a door with every switch takes 27 selves, and that's known without trying each order" {
  switches = "abcdefghijklmnopqrstuvwxyz"
  rule = switches.char_list().map(switch => "{switch}").join(" ")
  text = "steps 30\ndoor A = {rule}\n{switches}@A*"
  expect verdict_on(text, effort: 100_000) is :minimum(plan) and plan.size == 27
}

// Levels that have none.

test "a level can be impossible for any number of selves" {
  expect verdict_on("steps 1\n@.*") == :impossible
  expect verdict_on("steps 9\n@#*") == :impossible
  expect verdict_on("steps 5\n@Aa*") == :impossible
  expect verdict_on("steps 3\ndoor B = !b\n*\nA\nb\n@Ba") == :impossible
}

test "an exit that's walled off takes no search, however hard the doors are" {
  rules = "door A = a c e !f\ndoor B = !a !b !c !e !f\ndoor C = a !c"
  map = level_file.parse("steps 18\n{rules}\n.fAbAB.\n####B#.\n@aCCece\n#\n*")
  expect solve(map, effort: 10_000) == Answer { verdict: :impossible, combinations: 0 }
}

test "a level takes no search if it has no plan even where no switch shuts a door" {
  set_time_limit(120s)
  var hopeless = 0
  for seed in 0..600 {
    var map = level_file.parse(drawn.level(Family.all[seed % 3], seed))
    map.steps = 1 + seed * 7 % map.steps
    var easier = copy map
    for edit door in easier.doors { door.shut_by.clear() }
    if solve(easier, effort: 100_000).verdict is :minimum(_) | :best_found(_, _) { continue }

    expect (seed, solve(map, effort: 500))
      == (seed, Answer { verdict: :impossible, combinations: 0 })
    hopeless += 1
  }

  expect hopeless > 200
}

test "a switch that traps its holder is seen at once, and not after every way to reach it" {
  expect verdict_on(written.stranded, effort: 100_000) == :impossible
}

test "a hard level that no number of selves can win doesn't take a try for each number" {
  set_time_limit(120s)
  text = "steps 45\ndoor A = !a\ndoor B = b\ndoor C = !a !b\ndoor D = !a !b\nba@aAaDBAC*"
  expect verdict_on(text, effort: 3_000_000) == :impossible
}

// Running out of effort.

test "with no effort, nothing is ruled out" {
  expect verdict_on("steps 5\na@A*", effort: 0) == :undecided(0)
}

test "it doesn't give up while it has the effort to finish" {
  // This takes two combinations.
  expect verdict_on("steps 5\n@.*", effort: each(2..=5)) == :minimum([[:right, :right]])
}

test "however little effort it has, all that it says is true" (seed: u32, effort: u8) {
  map = level_file.parse(drawn.level_needing_help(seed, max_cells: 8, max_steps: 7))
  answer = solve(map, effort)
  expect answer.combinations <= effort

  // The plain solver is too slow for more than three.
  for selves in 1..=min(range_of(answer.verdict).low - 1, 3) {
    expect not model.can_win(map, selves)
  }
}

test "a search that starts from what's known ends where solve does" (seed: u32, effort: u8) {
  map = level_file.parse(drawn.level_needing_help(seed, max_cells: 8, max_steps: 7))
  var resumed = Bounds.new(map), fresh = Bounds.new(map)
  _ = resumed.narrow(map, effort)
  _ = resumed.narrow(map, 1_000_000)
  _ = fresh.narrow(map, 1_000_000)

  expect resumed.is_settled() and resumed.best?.size == fresh.best?.size
  expect resumed.narrow(map, 1_000_000) == 0
}
