// Decides whether some number of selves can win, by working on all of their runs at once.
//
// The search fixes a whole run at a time, so where a self has many ways to spend its ticks, as in a
// wide door, a row of doors or a map with no floor, it can fail for one reason millions of times.
// Here each bit of each run's masks is a variable, and a dead end rules out every combination that
// shares the few bits that were to blame.
//
// A self is on at most one feature at a tick, but it may be on several cells of that feature, or of
// the floor. Each of them has to follow from a cell a tick before, so some walk makes the run.
import ./board { Board, Run }
import ./clauses { Clauses, Literal, no, opposite, yes }
import ./demands { Demands }
import ./ticks { Tick, Ticks }

// About 300 MB. A board that needs more is left to the search.
const max_variables = 1 << 20

// An exit is like any floor until the last tick, so the two share a variable.
const floor = board.exit

// A cell, with the places that are at most a step away.
type Place { feature: Size, is_start: Bool, is_exit: Bool, around: List<Size> }

// What the selves do between them at one tick. Each list has a literal for each feature.
type Moment {
  // One of the selves that have been added so far is on it.
  is_held: List<Literal>,
  // This is true if any self at all is on it.
  is_used: List<Literal>,
}

// It does nothing until it's given time, and then adds the earliest self first.
pub type Deduction {
  pub readonly selves: Size,
  places: List<Place> = [],
  moments: List<Moment> = [],
  clauses: Clauses = Clauses.new(),
  // The time that was spent outside the clause solver, which counts its own.
  set_up_looks: Int = 0,
  // By self, tick and feature, whether the self is there.
  stops: List<List<List<Literal>>> = [],
  pub readonly can_win: Bool? = none,
}
  claim @stops.size <= @selves

pub fn Deduction.new(selves: Size) -> Deduction { Deduction { selves } }

// Goes on for about this many of the clause solver's looks, and returns how many it took.
pub fn Deduction.advance(edit self, on: Board, looks: Int) -> Int {
  // Running out of looks or room decides nothing.
  claim @can_win == old @can_win or (last Clauses.solve returned answer and answer == @can_win)

  start = @looks_taken()
  if @places.is_empty() { @set_up(on) }

  if @selves * on.steps * (@places.size + 2 * on.features.size) <= max_variables {
    while @stops.size < @selves and @looks_taken() < start + looks { @add_self(on) }
    if @stops.size == @selves { @can_win = @clauses.solve(start + looks - @set_up_looks) }
  }

  @looks_taken() - start
}

fn Deduction.looks_taken(self) -> Int { @set_up_looks + @clauses.looks }

fn Deduction.set_up(edit self, on: Board) {
  // Finding the cells floods the whole grid once for each spot. On a large board, that can take as
  // long as many turns, so it has to be paid for.
  cells = on.needed_cells()
  @set_up_looks = on.spots.size * on.grid.tiles.size

  indexes = Map.of_pairs(List.filled_by(cells.size, index => (cells[index], Size(index))))
  @places = cells.map(cell => Place {
    feature: on.feature_on(on.grid.tiles[cell]) else floor,
    is_start: cell == on.grid.start,
    is_exit: on.grid.tiles[cell] is :exit,
    around: on.grid.around(cell).filter_map(next => indexes.get(next)),
  })

  for _ in 0..=on.steps {
    is_used = on.features.map(feature => if feature.clashes.is_empty() {
      yes
    } else {
      @clauses.add_variable()
    })

    for index, feature in on.features {
      for other in feature.clashes {
        if other <= index { @add_not_both(is_used[index], is_used[other]) }
      }
    }

    @moments.push(Moment { is_held: on.features.map(_ => no), is_used })
  }
}

fn Deduction.add_self(edit self, on: Board) {
  require @stops.size < @selves

  is_last = @stops.size == @selves - 1
  var was_at = @places.map(place => if place.is_start { yes } else { no })
  var stops: List<List<Literal>> = [on.features.map(_ => no)]
  for tick in 1..=on.steps {
    var is_at = List<Literal>()
    for place in @places {
      is_possible = place.around.any(from => was_at[from] != no)
        and on.features[place.feature].opened_by.all(switch => @moments[tick].is_held[switch] != no)
        and (place.is_exit or not is_last or tick < on.steps)
      is_at.push(if is_possible { @clauses.add_variable() } else { no })
    }

    @add_step(was_at, is_at)
    stops.push(@add_stops(on, is_at))
    @add_effects(on, tick, stops[tick])
    was_at = is_at
  }

  @stops.push(stops)
}

// Wherever the self is, it came from somewhere, and wherever it was, it goes somewhere.
fn Deduction.add_step(edit self, was_at: [Literal], is_at: [Literal]) {
  for index, place in @places {
    @clauses.add([opposite(is_at[index])] + place.around.map(from => was_at[from]))
    @clauses.add([opposite(was_at[index])] + place.around.map(to => is_at[to]))
  }
}

// Returns a literal for each feature, which says that the self is on it and on no other.
fn Deduction.add_stops(edit self, on: Board, is_at: [Literal]) -> List<Literal> {
  var ways = List.filled(on.features.size, List<Literal>()), is_on = List<Literal>()
  for index, place in @places { ways[place.feature].push(is_at[index]) }
  for literals in ways {
    stop = @add_any(literals)
    for other in is_on { @add_not_both(stop, other) }
    is_on.push(stop)
  }

  is_on
}

// A door has to be open in the loop that records a self, and in every later one. So earlier selves
// hold what opens it, and no self is on anything that clashes with it.
fn Deduction.add_effects(edit self, on: Board, tick: Tick, is_on: [Literal]) {
  for feature, stop in is_on {
    @clauses.add([opposite(stop), @moments[tick].is_used[feature]])
    for switch in on.features[feature].opened_by {
      @clauses.add([opposite(stop), @moments[tick].is_held[switch]])
    }
  }

  for switch in board.exit + 1..on.first_door {
    @moments[tick].is_held[switch] = @add_any([@moments[tick].is_held[switch], is_on[switch]])
  }
}

// Returns a literal that's true exactly when one of these is.
fn Deduction.add_any(edit self, literals: [Literal]) -> Literal {
  open = literals.filter(literal => literal != no)
  if open.size <= 1 { return open.first() else no }

  either = @clauses.add_variable()
  @clauses.add([opposite(either)] + open)
  for literal in open { @clauses.add([opposite(literal), either]) }
  either
}

fn Deduction.add_not_both(edit self, a: Literal, b: Literal) {
  @clauses.add([opposite(a), opposite(b)])
}

// Returns runs that win, with the earliest self's first.
pub fn Deduction.runs(self, on: Board) -> List<Run> {
  require @can_win == true
  claim result.size <= @selves

  // The solution's selves wander. Once they don't, they stay longer on their switches, which may
  // open a straighter way for the later ones.
  straightened(on, straightened(on, @stops.map(stops => @masks(on, stops))))
}

fn Deduction.masks(self, on: Board, stops: [List<Literal>]) -> Run {
  var masks = on.no_ticks()
  for tick, is_on in stops {
    for feature, stop in is_on {
      if @clauses.is_true(stop) { masks[feature] |= ticks.only(tick) }
    }
  }

  masks
}

// From the last self back, each takes the fewest steps that make the holds that are wanted of it.
fn straightened(on: Board, runs: [Run]) -> List<Run> {
  claim result.size <= runs.size

  var demands = Demands.escape(on), straight = List<Run>()
  for who in reverse 0..runs.size {
    if not demands.wants_any(runs[who]) { continue }

    holds =
      List.filled_by(on.features.size, feature => runs[who][feature] & demands.wanted[feature])
    run = on.straightest_run(holds, open_ticks(on, runs[..who], demands))
    demands.set_after(on, copy demands, run)
    straight.push(run)
  }

  straight.reversed()
}

// For each feature, when a self can be there, given the earlier runs and what the later ones bar.
fn open_ticks(on: Board, earlier: [Run], demands: Demands) -> List<Ticks> {
  var taken = on.no_ticks()
  for run in earlier {
    for feature, mask in run { taken[feature] |= mask }
  }

  List.filled_by(on.features.size, feature => {
    var open = ~demands.barred[feature]
    for switch in on.features[feature].opened_by { open &= taken[switch] }
    for other in on.features[feature].clashes { open &= ~taken[other] }
    open
  })
}
