// The part of a map that a self could reach in one loop, as a flat list of cells. It has a border
// of walls, so a step from any other cell stays in the list.
import ./level { Level, Point, Steps, Tile }
import ./plan { Move, Moves }
import ./ticks { Tick, Ticks }

pub type Cell = Int

// A number of steps. Anything that takes longer than the longest loop is too_far.
pub type Distance = u8
pub const too_far: Distance = 64

pub type Grid {
  width: Int,
  pub readonly start: Cell,
  pub readonly tiles: List<Tile>,
  is_ground: List<Bool>,
}

pub fn Grid.new(level: Level) -> Grid {
  top = max(level.start.row - level.steps, 0)
  bottom = min(level.start.row + level.steps + 1, level.rows.size)
  left = max(level.start.column - level.steps, 0)
  longest_row = level.rows.map(row => row.size).max() else panic("a level has a row")
  right = min(level.start.column + level.steps + 1, longest_row)

  width = right - left + 2
  var tiles = List.filled(width * (bottom - top + 2), Tile.wall)
  for row in top..bottom {
    for column in left..right {
      tiles[(row - top + 1) * width + column - left + 1] = level.tile(Point { row, column })
    }
  }

  start = (level.start.row - top + 1) * width + level.start.column - left + 1
  var grid = Grid { width, start, is_ground: tiles.map(tile => tile is not :wall), tiles }
  for cell, distance in grid.distances([start], _ => true) {
    if distance > level.steps { (grid.tiles[cell], grid.is_ground[cell]) = (:wall, false) }
  }

  grid
}

pub fn Grid.step(self, from: Cell, move: Move) -> Cell { from + move.rows * @width + move.columns }

pub inline fn Grid.neighbors(self, cell: Cell) -> [Cell; 4] {
  [cell - @width, cell + @width, cell - 1, cell + 1]
}

// Returns the cells that a self can be on one tick later, which include the cell itself.
pub fn Grid.around(self, cell: Cell) -> List<Cell> {
  Move.all.map(move => @step(cell, move)).filter(next => @tiles[next] != :wall)
}

// Returns each cell's distance from the nearest source. A walk may end on a cell that it can't
// cross.
pub fn Grid.distances(self, sources: [Cell], can_cross: fn(Cell) -> Bool) -> List<Distance> {
  // Each cell joins the queue at most once, unless it's repeated among the sources.
  var distances = List.filled(@tiles.size, too_far), unseen = copy @is_ground
  var queue = List.filled(sources.size + @tiles.size, 0), taken = 0, added = sources.size
  for index, source in sources {
    (distances[source], unseen[source], queue[index]) = (0, false, source)
  }

  while taken < added {
    cell = queue[taken]
    taken += 1
    further = distances[cell] + 1
    if further == too_far { break }
    if not can_cross(cell) { continue }

    // Whether a neighbor is new is hard to predict, so this has no branch.
    for next in @neighbors(cell) {
      is_new = replace(edit unseen[next], false)
      distances[next] -= u8(is_new) * (too_far - further)
      queue[added] = next
      added += Int(is_new)
    }
  }

  distances
}

// Finds a walk from the start that's on each tile only at the ticks allowed for it. It takes as
// few steps as it can, and takes them early.
pub fn Grid.walk(self, steps: Steps, allowed: fn(Tile) -> Ticks) -> Moves? {
  size = @tiles.size
  masks = @tiles.map(tile => if tile is :wall { u64(0) } else { allowed(tile) })

  // By tick and cell, the fewest steps that get a self from there to the end of the loop.
  var costs = List.filled((steps + 1) * size, too_far)
  costs.grow_by(size, 0)
  for tick in reverse 0..=steps {
    end = (tick + 1) * size
    @set_costs(edit costs[end - size..end], costs[end..end + size], masks, tick)
  }

  if costs[@start] == too_far { return none }

  var moves = List<Move>(), cell = @start
  for tick in 1..=steps {
    (move, _) = @best_move(cell, costs[tick * size..])
    moves.push(move)
    cell = @step(cell, move)
  }

  while moves.last() == :wait { _ = moves.pop() }
  moves
}

// The top and bottom rows are walls, and are left as they are.
simd fn Grid.set_costs(self, edit costs: [Distance], next: [Distance], masks: [Ticks], tick: Tick) {
  count = costs.size - 2 * @width
  (above, below) = (next[..count], next[2 * @width..][..count])
  (left, right) = (next[@width - 1..][..count], next[@width + 1..][..count])
  (here, allowed) = (next[@width..][..count], masks[@width..][..count])
  for cell, edit cost in costs[@width..][..count] {
    stepping = min(min(above[cell], below[cell]), min(left[cell], right[cell])) + 1
    cost = if ticks.has(allowed[cell], tick) { min(here[cell], stepping) } else { too_far }
  }
}

// Waiting is the last of the moves, so a step wins a tie with it.
fn Grid.best_move(self, cell: Cell, next_costs: [Distance]) -> (Move, Distance) {
  var best = (Move.wait, too_far)
  for move in Move.all {
    cost = next_costs[@step(cell, move)] + if move == :wait { 0 } else { 1 }
    if cost < best.1 { best = (move, cost) }
  }

  best
}
