// Draws levels of each kind that's hard on a search by runs, and has `solve` settle them all with a
// tenth of the default effort, which takes it a few seconds at most.
import random
import /src/level_file
import /src/solver
import ./fixtures/cramped
import ./fixtures/drawn
import ./fixtures/halls
import ./fixtures/labyrinths

const effort = 5_000_000

fn many_exits(seed: Int) -> Text? {
  labyrinths.with_annex(drawn.level(:labyrinth, seed), '*', [2, 3, 10, 40][seed % 4])
}

fn large_switch(seed: Int) -> Text? {
  labyrinths.with_annex(drawn.level(:labyrinth, seed), 'a' + u8(seed % 4), [2, 3, 10][seed % 3])
}

fn spare_time(seed: Int) -> Text? {
  var rng = random.new(seed)
  cramped.random_level(edit rng, max_cells: 10 + seed % 9, max_steps: 63)
}

fn doors_in_a_row(seed: Int) -> Text? {
  var rng = random.new(seed)
  halls.hall(edit rng, side: 7 + seed % 5, door_count: 6 + seed % 4, steps: 63 - seed % 3 * 10)
}

fn settles(kind: Str, seeds: Int, draw: fn(Int) -> Text?) -> Bool {
  for seed in 0..seeds {
    text = draw(seed) else continue
    if solver.solve(level_file.parse(text), effort).verdict is :minimum(_) | :impossible {
      continue
    }

    Console.print("{kind}: the effort ran out on seed {seed}:\n{text}")
    return false
  }

  true
}

fn main() -> u8 {
  results = [
    settles("many exits", 1000, many_exits),
    settles("wide doors", 300, seed => drawn.level(:wide_labyrinth, seed)),
    settles("large switches", 200, large_switch),
    settles("spare time", 10_000, spare_time),
    settles("doors in a row", 30, doors_in_a_row),
  ]

  if results.has(false) { 1 } else { 0 }
}
