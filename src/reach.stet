// Where one self could be at each tick, given only the ticks at which each door might be open. It
// works on the level itself, and is proved to miss nothing, so it owes nothing to the search.
import ./level { Level, Point, letter_count }
import ./plan { Move, Moves, made }
import ./referee { tile_at }
import ./ticks { Ticks, includes }

// For each door, the ticks at which it might be open.
pub type Openings = [Ticks; letter_count]

// For each cell, the ticks at which a self might be there.
pub type Visits = Map<Point, Ticks>

// The cell that a self's first moves have brought it to. All that's off the map counts as one cell.
pub spec fn point_at(level: Level, moves: Moves, tick: Size) -> Point {
  claim level.tile(result) == tile_at(level, moves, tick)

  row = level.start.row + made(moves, tick, :down) - made(moves, tick, :up)
  column = level.start.column + made(moves, tick, :right) - made(moves, tick, :left)
  is_drawn = 0 <= row < level.rows.size and 0 <= column < level.rows[row].size
  if is_drawn { Point { row, column } } else { Point { row: -1, column: -1 } }
}

pub spec fn may_enter(level: Level, open: Openings, at: Point, tick: Int) -> Bool {
  0 <= tick <= level.steps and match level.tile(at) {
    :wall => false
    :door(door) => includes(open[door], tick)
    :floor | :exit | :switch(_) => true
  }
}

// The self sees out the loop, and is never in a wall or in a door that can't be open.
pub spec fn obeys(level: Level, open: Openings, moves: Moves) -> Bool {
  every tick in 0..level.steps + 1 { may_enter(level, open, point_at(level, moves, tick), tick) }
}

pub spec fn has_visit(visits: Visits, at: Point, tick: Int) -> Bool {
  visits.get(at) is some(mask) and includes(mask, tick)
}

pub spec fn misses_nothing(level: Level, open: Openings, visits: Visits) -> Bool {
  every moves: Moves {
    every tick in 0..level.steps + 1 {
      if obeys(level, open, moves) { has_visit(visits, point_at(level, moves, tick), tick) }
    }
  }
}

spec fn is_step(from: Point, move: Move, to: Point) -> Bool {
  to.row == from.row + move.rows and to.column == from.column + move.columns
}

// Wherever this move can lead from a visit to this cell is a visit too.
spec fn is_followed(level: Level, open: Openings, visits: Visits, from: Point, move: Move) -> Bool {
  every to: Point {
    every tick in 0..64 {
      if is_step(from, move, to)
          and has_visit(visits, from, tick)
          and may_enter(level, open, to, tick + 1) {
        has_visit(visits, to, tick + 1)
      }
    }
  }
}

spec fn is_done(level: Level, open: Openings, visits: Visits, from: Point) -> Bool {
  every move: Move { is_followed(level, open, visits, from, move) }
}

// Spreads out from the start.
pub fn flood(level: Level, open: Openings) -> Visits {
  claim misses_nothing(level, open, result)

  var visits = Map.of_pairs([(level.start, ticks.before(level.steps + 1))])
  var queue: List<Point> = [level.start], taken: Size = 0
  while taken < queue.size {
    invariant has_visit(visits, level.start, 0) and taken <= queue.size
    invariant every at: Point { queue[taken..].has(at) or is_done(level, open, visits, at) }

    from = queue[taken]
    taken += 1
    for index, move in Move.all {
      invariant every at: Point {
        at == from or queue[taken..].has(at) or is_done(level, open, visits, at)
      }

      invariant queue[taken..].has(from)
        or every earlier in 0..index { is_followed(level, open, visits, from, Move.all[earlier]) }

      if follow(level, open, edit visits, from, move) is some(to) { queue.push(to) }
    }
  }

  prove every moves: Moves {
    every tick in 0..level.steps + 1 {
      if obeys(level, open, moves) { has_visit(visits, point_at(level, moves, tick), tick) }
    }
  } by {
    stays_inside(level, open, visits, moves, tick)
  }

  visits
}

// Adds the visits that a move leads to, and returns their cell if any of them is new.
fn follow(level: Level, open: Openings, edit visits: Visits, from: Point, move: Move) -> Point? {
  claim result == from or is_followed(level, open, visits, from, move)
  claim every at: Point { result == at or visits.get(at) == (old visits).get(at) }
  claim every at: Point {
    every tick in 0..64 {
      if has_visit(old visits, at, tick) { has_visit(visits, at, tick) }
    }
  }

  to = move.from(from)
  known = ticks_at(visits, to)
  all = known | (ticks.delayed(ticks_at(visits, from), 1) & enterable(level, open, to))
  if all == known { return none }
  visits[to] = all
  to
}

inline fn ticks_at(visits: Visits, at: Point) -> Ticks {
  claim every tick in 0..64 { includes(result, tick) == has_visit(visits, at, tick) }

  visits.get(at) else 0
}

inline fn enterable(level: Level, open: Openings, at: Point) -> Ticks {
  claim every tick in 0..64 { includes(result, tick) == may_enter(level, open, at, tick) }

  clock = ticks.before(level.steps + 1)
  match level.tile(at) {
    :wall => 0
    :door(door) => open[door] & clock
    :floor | :exit | :switch(_) => clock
  }
}

// The move that takes a self from this tick to the next.
spec fn move_at(moves: Moves, tick: Size) -> Move { moves.get(tick) else :wait }

proof fn takes_a_step(level: Level, moves: Moves, tick: Int) {
  require 0 <= tick < level.steps
  require tile_at(level, moves, tick) != :wall, tile_at(level, moves, tick + 1) != :wall
  claim is_step(
    point_at(level, moves, tick),
    move_at(moves, tick),
    point_at(level, moves, tick + 1),
  )
}

proof fn stays_inside(level: Level, open: Openings, visits: Visits, moves: Moves, tick: Int) {
  require 0 <= tick <= level.steps, has_visit(visits, level.start, 0)
  require every at: Point { is_done(level, open, visits, at) }
  claim if obeys(level, open, moves) { has_visit(visits, point_at(level, moves, tick), tick) }

  if tick > 0 and obeys(level, open, moves) {
    stays_inside(level, open, visits, moves, tick - 1)
    takes_a_step(level, moves, tick - 1)
  }
}
