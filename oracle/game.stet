// The rules in README.md, written as a Boolean formula with a variable for each self, tick and
// cell. It shares only the Level with the real solver, and can answer for far more selves than
// src/model.tests can.
import /src/level { Level, Point, Tile }
import /src/plan { Move, Moves }
import ./sat { Formula, Literal, opposite }

pub type Game {
  map: Level,
  cells: List<Point>,
  formula: Formula,
  // By self, tick and cell, whether the self is there.
  is_at: List<List<List<Literal>>>,
}

pub type Opinion = plan(List<Moves>) | no_plan | too_hard

// Looks for a plan that wins with exactly this many selves.
pub fn opinion(map: Level, selves: Size, max_conflicts: Int) -> Opinion {
  var game = Game.new(map, selves)
  game.require_on(:exit, map.steps, selves - 1, selves)
  game.play(max_conflicts)
}

// The selves have to see out the loop legally, and nothing else is asked of them yet.
pub fn Game.new(map: Level, selves: Size) -> Game {
  var cells = List<Point>(), formula = Formula.new()
  for row, tiles in map.rows {
    for column, tile in tiles {
      if tile != :wall { cells.push(Point { row, column }) }
    }
  }

  is_at = List.filled_by(selves, _ => {
    List.filled_by(map.steps + 1, _ => cells.map(_ => formula.add_variable()))
  })

  var game = Game { map, cells, formula, is_at }
  for who in 0..selves { game.add_walk(who) }
  for tick in 0..=map.steps { game.add_doors(tick) }
  game
}

// One of the selves from `first` up to `end` has to be on such a tile.
pub fn Game.require_on(edit self, tile: Tile, tick: Size, first: Size, end: Size) {
  @formula.add_clause(@ways_to_be_on(tile, tick, first, end))
}

// Some self has to make at least one of these visits, each of which is a tile and a tick.
pub fn Game.require_any(edit self, visits: [(Tile, Size)]) {
  @formula.add_clause(visits.flat_map(((tile, tick)) => @ways_to_be_on(tile, tick, 0, @is_at.size)))
}

// None of the selves from `first` up to `end` may be on such a tile.
pub fn Game.forbid_on(edit self, tile: Tile, tick: Size, first: Size, end: Size) {
  for literal in @ways_to_be_on(tile, tick, first, end) { @formula.add_clause([opposite(literal)]) }
}

pub fn Game.play(edit self, max_conflicts: Int) -> Opinion {
  match @formula.solve(max_conflicts) {
    some(true) => :plan(@is_at.map(walk => @moves_of(walk)))
    some(false) => :no_plan
    none => :too_hard
  }
}

fn Game.ways_to_be_on(self, tile: Tile, tick: Size, first: Size, end: Size) -> List<Literal> {
  var literals = List<Literal>()
  for cell, point in @cells {
    if @map.tile(point) != tile { continue }
    for walk in @is_at[first..end] { literals.push(walk[tick][cell]) }
  }

  literals
}

// A self begins on the start, is on one cell at a time, and moves at most one step in a tick.
fn Game.add_walk(edit self, who: Size) {
  walk = copy @is_at[who]
  @formula.add_clause([walk[0][@cells.find(@map.start) else panic("the start is a wall")]])
  for literals in walk { @add_at_most_one(literals) }
  for cell, point in copy @cells {
    near = List.filled_by(@cells.size, other => other).filter(other => {
      (@cells[other].row - point.row).abs() + (@cells[other].column - point.column).abs() <= 1
    })

    for tick in 0..@map.steps {
      for (from, to) in [(tick, tick + 1), (tick + 1, tick)] {
        @formula.add_clause([opposite(walk[from][cell])] + near.map(other => walk[to][other]))
      }
    }
  }
}

// Each extra variable says that one of the literals so far is true.
fn Game.add_at_most_one(edit self, literals: [Literal]) {
  var earlier = literals[0]
  for literal in literals[1..] {
    so_far = @formula.add_variable()
    @formula.add_clause([opposite(earlier), opposite(literal)])
    @formula.add_clause([opposite(earlier), so_far])
    @formula.add_clause([opposite(literal), so_far])
    earlier = so_far
  }
}

// A door has to be open in the loop that records a self, and in every later one. So earlier selves
// hold what opens it, and nobody holds what shuts it.
fn Game.add_doors(edit self, tick: Size) {
  for cell, point in copy @cells {
    :door(letter) = @map.tile(point) else continue
    door = copy @map.doors[letter]
    for who in 0..@is_at.size {
      is_elsewhere = opposite(@is_at[who][tick][cell])
      for switch in door.opened_by {
        @formula.add_clause([is_elsewhere] + @ways_to_be_on(:switch(switch), tick, 0, who))
      }

      for switch in door.shut_by {
        for shuts in @ways_to_be_on(:switch(switch), tick, 0, @is_at.size) {
          @formula.add_clause([is_elsewhere, opposite(shuts)])
        }
      }
    }
  }
}

fn Game.moves_of(self, walk: [List<Literal>]) -> Moves {
  points = walk.map(literals => {
    @cells[literals.find_where(literal => @formula.is_true(literal)) else panic("it's nowhere")]
  })

  List.filled_by(@map.steps, tick => {
    Move.all.first_where(move => move.from(points[tick]) == points[tick + 1])
      else panic("it jumped")
  })
}
