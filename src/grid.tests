import ./level_file

fn grid_of(text: Str) -> Grid { Grid.new(level_file.parse(text)) }

fn Grid.distance_to_exit(self, can_cross: fn(Tile) -> Bool) -> Distance {
  exit = @tiles.find(:exit) else panic("the exit is out of reach")
  @distances([@start], cell => can_cross(@tiles[cell]))[exit]
}

test "what's out of reach becomes a wall" {
  expect grid_of("steps 3\n@..*").tiles.has(:exit)
  expect not grid_of("steps 2\n@..*").tiles.has(:exit)
  expect not grid_of("steps 3\n@#*\n...").tiles.has(:exit)
}

test "a huge map is cut down to the cells around the start" {
  side = "{".".repeat(1001)}\n".repeat(100)
  grid = grid_of("steps 2\n{side}{".".repeat(500)}@*\n{side}")
  expect grid.tiles.size == 7 * 7 and grid.distance_to_exit(_ => true) == 1
}

test "a distance goes around what it can't cross, and may end there" {
  grid = grid_of("steps 9\n@a*\n...")
  expect grid.distance_to_exit(_ => true) == 2
  expect grid.distance_to_exit(tile => tile == :floor) == 4
  expect grid_of("steps 9\n@a*").distance_to_exit(tile => tile == :floor) == too_far
}

// Walks to the exit, past a door that's only open at one tick.
fn walk_through(steps: Steps, open_at: ticks.Tick) -> Moves? {
  grid_of("steps {steps}\na@.A.*").walk(steps, tile => match tile {
    :door(_) => ticks.only(open_at)
    :exit => ticks.before(steps + 1)
    else => ticks.before(steps)
  })
}

test "a walk goes as far as it can before it waits" {
  expect walk_through(9, 4) == plan.parse_moves("R..RRR")
  expect walk_through(63, 61) == plan.parse_moves("R{".".repeat(59)}RRR")
}

test "there's no walk if the door opens too early or too late" {
  expect walk_through(9, 1) is none and walk_through(9, 8) is none
}
