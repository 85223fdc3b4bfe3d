import random
import /test/fixtures/cramped
import ./level_file

fn grid_of(text: Str) -> Grid { Grid.new(level_file.parse(text)) }

fn Grid.distance_to_exit(self, can_cross: fn(Tile) -> Bool) -> Distance {
  exit = @tiles.find(:exit) else panic("the exit is out of reach")
  @distances([@start], cell => can_cross(@tiles[cell]))[exit]
}

test "what's out of reach becomes a wall" {
  expect grid_of("steps 3\n@..*").tiles.has(:exit)
  expect not grid_of("steps 2\n@..*").tiles.has(:exit)
  expect not grid_of("steps 3\n@#*\n...").tiles.has(:exit)
}

test "a huge map is cut down to the cells around the start" {
  side = "{".".repeat(1001)}\n".repeat(100)
  grid = grid_of("steps 2\n{side}{".".repeat(500)}@*\n{side}")
  expect grid.tiles.size == 7 * 7 and grid.distance_to_exit(_ => true) == 1
}

test "a distance goes around what it can't cross, and may end there" {
  grid = grid_of("steps 9\n@a*#A\n...")
  expect grid.distance_to_exit(_ => true) == 2
  expect grid.distance_to_exit(tile => tile == :floor) == 4
  expect grid_of("steps 9\n@a*#A").distance_to_exit(tile => tile == :floor) == too_far
}

// Walks to the exit, past a door that's only open at one tick.
fn walk_through(steps: Steps, open_at: ticks.Tick) -> Moves? {
  grid_of("steps {steps}\na@.A.*").walk(steps, tile => match tile {
    :door(_) => ticks.only(open_at)
    :exit => ticks.before(steps + 1)
    else => ticks.before(steps)
  })
}

test "a walk goes as far as it can before it waits" {
  expect walk_through(9, 4) == plan.parse_moves("R..RRR")
  expect walk_through(63, 61) == plan.parse_moves("R{".".repeat(59)}RRR")
}

test "there's no walk if the door opens too early or too late" {
  expect walk_through(9, 1) is none and walk_through(9, 8) is none
}

// The plain version, a cell at a time.
fn Grid.plain_walk(self, steps: Steps, allowed: fn(Tile) -> Ticks) -> Moves? {
  // costs[tick][cell] is the fewest steps that get a self from there to the end of the loop.
  var costs = List.filled(steps + 1, List.filled(@tiles.size, too_far))
  for tick in reverse 0..=steps {
    for cell, tile in @tiles {
      if tile == :wall or not ticks.has(allowed(tile), tick) { continue }
      costs[tick][cell] = if tick == steps { 0 } else { @best_move(cell, costs[tick + 1]).1 }
    }
  }

  if costs[0][@start] == too_far { return none }

  var moves = List<Move>(), cell = @start
  for tick in 1..=steps {
    (move, _) = @best_move(cell, costs[tick])
    moves.push(move)
    cell = @step(cell, move)
  }

  while moves.last() == :wait { _ = moves.pop() }
  moves
}

test "a walk is the one that the plain version finds" (seed: u32) {
  var rng = random.new(seed)
  map = level_file.parse(cramped.random_level(edit rng, max_cells: 60, max_steps: 63))
  grid = Grid.new(map)
  masks = Map.of(grid.tiles, tile => (tile, rng.next() | rng.next() | rng.next()))
  expect grid.walk(map.steps, tile => masks[tile])
    == grid.plain_walk(map.steps, tile => masks[tile])
}

test "a distance that's longer than any loop is too far" {
  grid = grid_of("steps 63\n*{".".repeat(39)}@{".".repeat(40)}")
  exit = grid.start - 40
  expect grid.distances([exit, exit], _ => true)[exit..exit + 81].list()
    == List.filled_by(81, steps => u8(min(steps, 64)))
}
