import random
import /src/level_file
import /src/model
import /src/referee
import /test/fixtures/cramped

test "it agrees with the plain solver, and the referee accepts its plans" {
  set_time_limit(120s)
  var tally = [0, 0]
  for seed in 0..300 {
    var rng = random.new(seed)
    map = level_file.parse(cramped.random_level(edit rng, max_cells: 10, max_steps: 10))
    selves = rng.between(1, 3)
    found = opinion(map, selves, max_conflicts: 100_000)
    if model.can_win(map, selves) {
      expect found is :plan(moves)
        and moves.size == selves
        and referee.first_fault(map, moves) is none
    } else {
      expect (seed, found) == (seed, :no_plan)
    }

    tally[Int(found is :no_plan)] += 1
  }

  expect tally.all(count => count > 50)
}

test "it can be told where some of the selves have to be, and mustn't be" {
  map = level_file.parse("steps 4\na@A*")
  var game = Game.new(map, 2)
  game.require_on(:door(0), 2, 0, 2)
  game.forbid_on(:switch(0), 2, 1, 2)
  expect game.play(max_conflicts: 100) is :plan(_)

  game.forbid_on(:switch(0), 2, 0, 1)
  expect game.play(max_conflicts: 100) == :no_plan
}
