// Lists the runs that one self could make to meet some demands.
//
// A run grows one *stop* at a time. A stop is a tick on a feature that either meets a demand, which
// is a *gain*, or is unsafe. Walks that make the same stops have the same masks, and are one run,
// whatever floor they cross and whichever of a feature's spots they use.
//
// A run is left out if another is plainly as good:
// - It reaches a spot at a tick when it could have got there without its last few stops, none of
//   which was a gain.
// - It passes up a gain that was on its way.
// - It gains nothing at all.
// A gain costs nothing, even on a switch that shuts a door, since somebody has to hold it anyway.
import ./board { Board, Run }
import ./demands { Demands }
import ./ticks { Tick, Ticks }

pub data Stop { feature: Size, tick: Tick }

pub type Found =
  | partial(Stop)  // The run has a new last stop. Call `follow` to list what can come after it.
  | complete       // The self can see out the loop with no more stops.

// The choices that follow one stop.
type Fork {
  // For each spot, the ticks at which the next stop could be there.
  options: List<Ticks>,
  // For each spot, the ticks at which this run or a better one can be there.
  covered: List<Ticks>,
  // This run or a better one can end with no more stops.
  is_settled: Bool = false,
  should_end: Bool = false,
  // The option that's being tried, and the feature's ticks that are left to try.
  chosen: Stop = Stop { feature: 0, tick: 0 },
  untried: Ticks = 0,
}

// It keeps its forks from one listing to the next, so that it soon stops allocating.
pub type RunLister { pub readonly run: Run, forks: List<Fork>, depth: Size }

pub fn RunLister.new(on: Board) -> RunLister {
  RunLister { run: List.filled(on.features.size, u64(0)), forks: [new_fork(on)], depth: 0 }
}

fn new_fork(on: Board) -> Fork {
  zeros = List.filled(on.spots.size, u64(0))
  Fork { options: zeros, covered: zeros }
}

pub fn RunLister.start(edit self, on: Board, demands: Demands) {
  @run.fill(0)
  @depth = 1
  edit fork = @forks[0]
  fork.options.copy_from(on.gaps_from_start())
  fork.covered.fill(0)
  fork.is_settled = true  // Staying at the start is as good as any run that gains nothing.
  fork.open(on, demands, can_retire: true)
}

// Moves on to the next run. One that goes on from a stop comes before the one that ends there.
pub fn RunLister.next(edit self, on: Board) -> Found? {
  while @depth > 0 {
    edit fork = @forks[@depth - 1]
    @run[fork.chosen.feature] &= ~ticks.only(fork.chosen.tick)
    if fork.choose_next(on) {
      @run[fork.chosen.feature] |= ticks.only(fork.chosen.tick)
      return :partial(fork.chosen)
    }

    @depth -= 1
    if fork.should_end { return :complete }
  }

  none
}

pub fn RunLister.follow(edit self, on: Board, demands: Demands) {
  require @depth > 0

  if @depth == @forks.size { @forks.push(new_fork(on)) }
  depth = @depth
  @forks[depth].continue_from(@forks[depth - 1], on, demands)
  @depth += 1
}

fn Fork.continue_from(edit self, parent: Fork, on: Board, demands: Demands) {
  Stop { feature, tick } = parent.chosen

  // The self may be on any of the feature's spots that it could reach.
  var can_retire = false
  @options.fill(0)
  for spot in on.features[feature].first_spot..on.features[feature].end_spot {
    if not ticks.has(parent.options[spot], tick) { continue }
    add_arrivals(edit @options, on.gaps_from(spot), tick)
    can_retire = can_retire or on.can_retire(spot, tick)
  }

  is_gain = ticks.has(demands.wanted[feature], tick)
  if is_gain { @covered.fill(0) } else { @covered.copy_from(parent.covered) }
  @is_settled = parent.is_settled and not is_gain
  @open(on, demands, can_retire)
}

// Narrows the options from everywhere that the self can get to, down to the stops worth trying.
fn Fork.open(edit self, on: Board, demands: Demands, can_retire: Bool) {
  for spot in 0..on.first_door_spot() {
    ticks.for_each(@options[spot] & demands.wanted[on.spots[spot].feature], gain => {
      add_arrivals(edit @covered, on.gaps_from(spot), gain)
      @is_settled = @is_settled or on.can_retire(spot, gain)
    })
  }

  @should_end = can_retire and not @is_settled
  @is_settled = @is_settled or can_retire

  clock = ticks.before(on.steps + 1)
  for spot, reached in on.spots {
    feature = reached.feature
    stops = if feature < on.first_unsafe {
      demands.wanted[feature]
    } else {
      clock & ~demands.barred[feature]
    }

    arrivals = @options[spot]
    @options[spot] = arrivals & stops & ~@covered[spot]
    @covered[spot] |= arrivals
  }

  @chosen = Stop { feature: 0, tick: 0 }
  @untried = @ticks_on(on, 0)
}

fn Fork.choose_next(edit self, on: Board) -> Bool {
  var feature = @chosen.feature
  while @untried == 0 {
    feature += 1
    if feature == on.features.size { return false }
    @untried = @ticks_on(on, feature)
  }

  @chosen = Stop { feature, tick: ticks.first(@untried) }
  @untried &= @untried - 1
  true
}

inline fn Fork.ticks_on(self, on: Board, feature: Size) -> Ticks {
  var union: Ticks = 0
  for mask in @options[on.features[feature].first_spot..on.features[feature].end_spot] {
    union |= mask
  }

  union
}

inline fn add_arrivals(edit arrivals: [Ticks], gaps: [Ticks], departure: Tick) {
  require arrivals.size == gaps.size

  for spot, gap in gaps { arrivals[spot] |= ticks.delayed(gap, departure) }
}
