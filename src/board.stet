// A level reduced to what matters to other selves: its switches, doors and exits, and how long it
// takes to get from one to another.
//
// A *feature* is a switch, a door or the exit, and a *spot* is one of the cells that it's drawn on.
// An exit that no self has a reason to choose isn't a spot.
// A cell is *safe* if a self can stand there at any tick, needing nothing and shutting nothing.
import ./grid { Cell, Distance, Grid, too_far }
import ./level { Door, Letter, Level, Steps, Tile, letter_count }
import ./plan { Moves }
import ./ticks { Tick, Ticks }

// A run has a mask for each feature: the ticks at which it holds that switch, or needs that door
// to be open. At every other tick it's on some safe cell, and it doesn't matter which.
pub type Run = List<Ticks>

// The exit is treated as a switch that the last self has to hold on the last tick.
pub const exit = 0

pub data Feature {
  tile: Tile,
  first_spot: Size,
  end_spot: Size,
  // The switches that have to be held while a self is here.
  opened_by: List<Size>,
  // The features that no self can be on while one is here.
  clashes: List<Size>,
}

pub data Spot { cell: Cell, feature: Size, can_step_to_safety: Bool }

// Bit n of the gap says whether a self can be on this spot exactly n ticks after it was where the
// link starts, with only safe cells in between.
pub data Link { spot: Size, gap: Ticks }

// The features are in order: the exit, the safe switches, the switches that shut a door, and then
// the doors. A switch that no door within reach depends on is just floor.
pub type Board {
  pub readonly steps: Steps,
  pub readonly features: List<Feature>,
  pub readonly first_unsafe: Size,
  pub readonly first_door: Size,
  pub readonly spots: List<Spot>,
  pub readonly grid: Grid,
  pub readonly is_safe: List<Bool>,
  // It has a list for each spot, and then one for the start.
  links: List<List<Link>>,
  // It has a row for each feature.
  distances: List<Distance>,
}

// Each feature's tile, in the board's order.
type Order { tiles: List<Tile>, first_unsafe: Size, first_door: Size }

pub fn Board.new(level: Level) -> Board {
  grid = Grid.new(level)
  marked = indexes_where(grid.tiles, tile => tile is not :wall | :floor)
  Order { tiles, first_unsafe, first_door } = order_features(level, grid, marked)
  is_safe = safe_cells(grid, marked, tiles[first_unsafe..])
  spots = find_spots(grid, is_safe, marked, tiles)
  features = List.filled_by(tiles.size, feature => describe_feature(level, tiles, spots, feature))
  links = all_links(grid, is_safe, spots)
  distances = features.flat_map(feature => measure_distances(grid, feature, features, spots))
  Board {
    steps: level.steps,
    features,
    first_unsafe,
    first_door,
    spots,
    grid,
    is_safe,
    links,
    distances,
  }
}

// The marked cells are those that have a switch, a door or an exit.
fn order_features(level: Level, grid: Grid, marked: [Size]) -> Order {
  letters = List.filled_by(letter_count, letter => Letter(letter))
  doors = letters.filter(letter => marked.any(cell => grid.tiles[cell] == :door(letter)))
  shutting = letters.filter(switch => doors.any(door => level.doors[door].shut_by.has(switch)))
  opening = letters.filter(switch => doors.any(door => level.doors[door].opened_by.has(switch)))

  var tiles: List<Tile> = [:exit]
  for switch in opening {
    if not shutting.has(switch) { tiles.push(:switch(switch)) }
  }

  first_unsafe = tiles.size
  for switch in shutting { tiles.push(:switch(switch)) }
  first_door = tiles.size
  for door in doors { tiles.push(:door(door)) }

  Order { tiles, first_unsafe, first_door }
}

fn safe_cells(grid: Grid, marked: [Size], unsafe_tiles: [Tile]) -> List<Bool> {
  var is_safe = grid.tiles.map(tile => tile is not :wall)
  for cell in marked { is_safe[cell] = not unsafe_tiles.has(grid.tiles[cell]) }
  is_safe
}

// The spots are in the order of their features.
fn find_spots(grid: Grid, is_safe: [Bool], marked: [Size], tiles: [Tile]) -> List<Spot> {
  others = marked.filter(cell => tiles[exit + 1..].has(grid.tiles[cell]))
  exits = nearest_exits(grid, is_safe, others + [Size(grid.start)])

  var spots = List<Spot>()
  for feature, tile in tiles {
    for cell in (if feature == exit { exits } else { others }) {
      if grid.tiles[cell] != tile { continue }
      can_step_to_safety = grid.around(cell).any(next => is_safe[next])
      spots.push(Spot { cell, feature, can_step_to_safety })
    }
  }

  spots
}

fn describe_feature(level: Level, tiles: [Tile], spots: [Spot], feature: Size) -> Feature {
  tile = tiles[feature]
  needs = conditions(level, tile)
  Feature {
    tile,
    first_spot: spots.partition_point(spot => spot.feature < feature),
    end_spot: spots.partition_point(spot => spot.feature <= feature),
    opened_by: indexes_where(tiles, other => {
      tile is :door(_) and other is :switch(switch) and needs.opened_by.has(switch)
    }),
    clashes: indexes_where(tiles, other => contradict(needs, conditions(level, other))),
  }
}

// An exit matters only on the last tick, and a self can wait on one. So after its last stop it may
// as well go to the nearest, and the rest are just floor.
fn nearest_exits(grid: Grid, is_safe: [Bool], stops: [Size]) -> List<Size> {
  exits = indexes_where(grid.tiles, tile => tile is :exit)
  if exits.size <= 1 { return exits }

  var nearest = List<Size>()
  for stop in stops {
    distances = safe_distances(grid, is_safe, stop)
    if exits.min_by(cell => distances[cell]) is some(cell) and distances[cell] != too_far {
      nearest.push_unique(cell)
    }
  }

  nearest
}

// Counts the steps to each cell that come after a first step to safety, on safe cells alone.
fn safe_distances(grid: Grid, is_safe: [Bool], from: Cell) -> List<Distance> {
  grid.distances(grid.around(from).filter(cell => is_safe[cell]), cell => is_safe[cell])
}

fn indexes_where(tiles: [Tile], matches: fn(Tile) -> Bool) -> List<Size> {
  var indexes = List<Size>()
  for index, tile in tiles {
    if matches(tile) { indexes.push(index) }
  }

  indexes
}

// Returns which switches are sure to be held, and which are sure not to be, while a self is on a
// tile.
fn conditions(level: Level, tile: Tile) -> Door {
  match tile {
    :door(door) => level.doors[door]
    :switch(switch) => Door { opened_by: [switch], shut_by: [] }
    :wall | :floor | :exit => Door { opened_by: [], shut_by: [] }
  }
}

fn contradict(a: Door, b: Door) -> Bool {
  a.opened_by.any(switch => b.shut_by.has(switch))
    or b.opened_by.any(switch => a.shut_by.has(switch))
}

fn all_links(grid: Grid, is_safe: [Bool], spots: [Spot]) -> List<List<Link>> {
  var links = spots.map(spot => measure_links(grid, is_safe, spot.cell, spots))
  links.push(measure_links(grid, is_safe, grid.start, spots))
  links
}

// A walk with a safe cell in it can wait there, and so can take any longer time. One that steps
// straight from spot to spot can't.
fn measure_links(grid: Grid, is_safe: [Bool], from: Cell, spots: [Spot]) -> List<Link> {
  first_steps = grid.around(from)
  distances = safe_distances(grid, is_safe, from)

  var links = List<Link>()
  for spot, to in spots {
    direct = if first_steps.has(to.cell) { ticks.only(1) } else { 0 }
    gap = direct | ~ticks.before(1 + Int(distances[to.cell]))
    if gap != 0 { links.push(Link { spot, gap }) }
  }

  links
}

fn measure_distances(
  grid: Grid,
  from: Feature,
  features: [Feature],
  spots: [Spot],
) -> List<Distance> {
  distances = grid.distances(from.spots_in(spots).map(spot => spot.cell), _ => true)
  features.map(to => to.spots_in(spots).map(spot => distances[spot.cell]).min() else too_far)
}

// Picks this feature's items out of a list that has one for each spot.
pub inline fn Feature.spots_in<T>(self, items: [T]) -> [T] { items[@first_spot..@end_spot] }

// For each feature, the fewest steps between it and this one, if every door were open.
pub inline fn Board.distances_from(self, feature: Size) -> [Distance] {
  @distances[feature * @features.size..(feature + 1) * @features.size]
}

pub inline fn Board.links_from(self, spot: Size) -> [Link] { @links[spot] }

pub inline fn Board.links_from_start(self) -> [Link] { @links[@spots.size] }

pub fn Board.link_count(self) -> Size { @links.sum(links => links.size) }

// Returns an empty mask for each feature.
pub fn Board.no_ticks(self) -> List<Ticks> { List.filled(@features.size, u64(0)) }

pub inline fn Board.first_door_spot(self) -> Size { @features[@first_door - 1].end_spot }

// Says whether a self that's on a spot at this tick can see out the loop with no more effects.
pub inline fn Board.can_retire(self, spot: Size, tick: Tick) -> Bool {
  tick == @steps or @spots[spot].can_step_to_safety
}

// Returns the start, the spots and one shortest walk for each link, which is all that a run needs.
pub fn Board.needed_cells(self) -> List<Cell> {
  ends = @spots.map(spot => spot.cell) + [@grid.start]
  var needed = Set.of(ends)
  for index, from in ends {
    distances = safe_distances(@grid, @is_safe, from)
    var traced = Set<Cell>()

    // A gap is the same in both directions. A spot's link to itself is its step to safety.
    for to in ends[..index + 1] {
      var at = to
      while 0 < distances[at] < too_far and traced.add(at) {
        nearer = @grid.around(at).filter(cell => @is_safe[cell] and distances[cell] < distances[at])
        at = nearer.first_where(cell => needed.has(cell)) else nearer[0]
        needed.add(at)
      }
    }
  }

  needed.keys()
}

// Turns a run back into moves.
pub fn Board.moves_for(self, run: [Ticks]) -> Moves? { @walk(run, run) }

// Returns a run that makes these holds in as few steps as it can. It's on an unsafe feature only at
// ticks when that's open, and it holds each switch that its walk is on.
pub fn Board.straightest_run(self, holds: [Ticks], open: [Ticks]) -> Run {
  moves = @walk(holds, open) else panic("no walk makes the holds")

  var run = copy holds, cell = @grid.start
  for tick in 1..=@steps {
    cell = @grid.step(cell, moves.get(tick - 1) else :wait)
    if @feature_on(@grid.tiles[cell]) is some(feature) and feature != exit {
      run[feature] |= ticks.only(tick)
    }
  }

  run
}

pub fn Board.feature_on(self, tile: Tile) -> Size? {
  @features.find_where(feature => feature.tile == tile)
}

// Finds a walk that makes all of the required stops, and is on an unsafe feature only when it's
// open.
fn Board.walk(self, required: [Ticks], open: [Ticks]) -> Moves? {
  var elsewhere = u64.max_value()
  for mask in required { elsewhere &= ~mask }

  @grid.walk(@steps, tile => {
    if tile is :floor { return elsewhere }
    feature = @feature_on(tile) else return elsewhere
    required[feature] | if feature >= @first_unsafe { open[feature] & elsewhere } else { elsewhere }
  })
}
