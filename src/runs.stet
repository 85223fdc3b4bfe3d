// Lists the runs that one self could make to meet some demands.
//
// A run grows one *stop* at a time. A stop is a tick on a feature that either meets a demand, which
// is a *gain*, or is unsafe. Walks that make the same stops have the same masks, and are one run,
// whatever floor they cross and whichever of a feature's spots they use.
//
// A run is left out if another is plainly as good:
// - It reaches a spot at a tick when it could have got there without its last few stops, none of
//   which was a gain.
// - It passes up a gain that was on its way.
// - It gains nothing at all, or goes on without gaining more when it could have ended.
// A gain costs nothing, even on a switch that shuts a door, since somebody has to hold it anyway.
import ./board { Board, Link, Run }
import ./demands { Demands }
import ./ticks { Tick, Ticks }

pub data Stop { feature: Size, tick: Tick }

pub type Found =
  | partial(Stop)  // The run has a new last stop. Call `follow` to list what can come after it.
  | complete       // The self can see out the loop with no more stops.

// The choices that follow one stop.
type Fork {
  // For each spot, the ticks at which the next stop could be there.
  options: List<Ticks>,
  // For each spot, the ticks at which this run or a better one can be there.
  covered: List<Ticks>,
  // This run or a better one can end with no more stops.
  is_settled: Bool = false,
  should_end: Bool = false,
  // The option that's being tried, and the feature's ticks that are left to try.
  chosen: Stop = Stop { feature: 0, tick: 0 },
  untried: Ticks = 0,
}

// What the demands allow on each spot, and working space for looking ahead. Its methods take a wait
// on a spot all at once, since following the spot's link to itself takes a pass for each tick.
type Outlook {
  wanted: List<Ticks>,
  allowed: List<Ticks>,
  // The allowed stops that aren't traps.
  stops: List<Ticks>,
  // The stops that a self can get to from the start.
  reached: List<Ticks>,
  // The ticks from which a self can go on to a gain.
  promising: List<Ticks>,
  // The stops that make a gain or lead to one.
  useful: List<Ticks>,
  // The spots whose new ticks haven't been passed on yet.
  changed: Deque<Size>,
}

// It keeps its forks from one listing to the next, so that it soon stops allocating.
pub type RunLister { pub readonly run: Run, forks: List<Fork>, depth: Size, outlook: Outlook }

pub fn RunLister.new(on: Board) -> RunLister {
  zeros = List.filled(on.spots.size, u64(0))
  RunLister {
    run: on.no_ticks(),
    forks: [Fork { options: zeros, covered: zeros }],
    depth: 0,
    outlook: Outlook {
      wanted: zeros,
      allowed: zeros,
      stops: zeros,
      reached: zeros,
      promising: zeros,
      useful: zeros,
      changed: Deque(),
    },
  }
}

// `closed` has, for each feature, ticks at which this self is known not to get in.
pub fn RunLister.start(edit self, on: Board, demands: Demands, closed: [Ticks]) {
  @outlook.set_demands(on, demands, closed)
  @run.fill(0)
  @depth = 1
  edit fork = @forks[0]
  fork.options.fill(0)
  add_arrivals(edit fork.options, on.links_from_start(), 0)
  fork.covered.fill(0)
  fork.is_settled = true  // Staying at the start is as good as any run that gains nothing.
  fork.open(on, edit @outlook, can_retire: true)
}

// Says whether the self that was just started could make each wanted hold, if it had no others.
pub fn RunLister.can_reach_each(edit self, on: Board, demands: Demands) -> Bool {
  @outlook.explore(on)
  for switch, wanted in demands.wanted[..on.first_door] {
    if wanted & ~ticks_on(on, switch, @outlook.reached) != 0 { return false }
  }

  true
}

// Returns, for each feature, the ticks at which a self with nothing else to do could be there.
pub fn RunLister.reach(edit self, on: Board, closed: [Ticks]) -> List<Ticks> {
  var anything = Demands.nothing(on)
  anything.wanted.fill(ticks.before(on.steps + 1))
  @outlook.set_demands(on, anything, closed)
  @outlook.explore(on)
  List.filled_by(on.features.size, feature => ticks_on(on, feature, @outlook.reached))
}

// Moves on to the next run. One that goes on from a stop comes before the one that ends there.
pub fn RunLister.next(edit self, on: Board) -> Found? {
  if not @back_up(on) { return none }

  edit fork = @forks[@depth - 1]
  if fork.untried == 0 {
    @depth -= 1
    return :complete
  }

  fork.chosen.tick = ticks.first(fork.untried)
  fork.untried &= fork.untried - 1
  @run[fork.chosen.feature] |= ticks.only(fork.chosen.tick)
  :partial(fork.chosen)
}

pub spec fn RunLister.is_finished(self) -> Bool { @depth == 0 }

// Cuts the run back to the stops that it shares with the next one, or says that there's no next.
pub fn RunLister.back_up(edit self, on: Board) -> Bool {
  claim result != @is_finished()

  while @depth > 0 {
    edit fork = @forks[@depth - 1]
    @run[fork.chosen.feature] &= ~ticks.only(replace(edit fork.chosen.tick, 0))
    if fork.find_untried(on) or fork.should_end { return true }
    @depth -= 1
  }

  false
}

// After `back_up`, these describe the run so far.
pub fn RunLister.stop_count(self) -> Size { @depth - 1 }

pub fn RunLister.last_stop(self) -> Stop? { @forks.get(@depth - 2)?.chosen }

// After `back_up`, skips every run that begins with the stops so far.
pub fn RunLister.abandon(edit self) { @depth -= 1 }

pub fn RunLister.follow(edit self, on: Board) {
  require @depth > 0

  if @depth == @forks.size { @forks.push(@forks[0]) }
  depth = @depth
  @forks[depth].continue_from(@forks[depth - 1], on, edit @outlook)
  @depth += 1
}

fn Fork.continue_from(edit self, parent: Fork, on: Board, edit outlook: Outlook) {
  Stop { feature, tick } = parent.chosen

  // The self may be on any of the feature's spots that it could reach.
  var can_retire = false
  @options.fill(0)
  for spot in on.features[feature].first_spot..on.features[feature].end_spot {
    if not ticks.has(parent.options[spot], tick) { continue }
    add_arrivals(edit @options, on.links_from(spot), tick)
    can_retire = can_retire or on.can_retire(spot, tick)
  }

  is_gain = ticks.has(outlook.wanted[on.features[feature].first_spot], tick)
  if is_gain { @covered.fill(0) } else { @covered.copy_from(parent.covered) }
  @is_settled = parent.is_settled and not is_gain
  @open(on, edit outlook, can_retire)
}

// Narrows the options from everywhere that the self can get to, down to the stops worth trying.
fn Fork.open(edit self, on: Board, edit outlook: Outlook, can_retire: Bool) {
  for spot in 0..on.first_door_spot() {
    ticks.for_each(@options[spot] & outlook.wanted[spot], gain => {
      add_arrivals(edit @covered, on.links_from(spot), gain)
      @is_settled = @is_settled or on.can_retire(spot, gain)
    })
  }

  @should_end = can_retire and not @is_settled
  @is_settled = @is_settled or can_retire

  for spot, stops in outlook.stops {
    arrivals = @options[spot]
    @options[spot] = arrivals & stops & ~@covered[spot]
    @covered[spot] |= arrivals
  }

  if @is_settled {
    outlook.look_ahead(on, @covered)
    for spot, wanted in outlook.wanted { @options[spot] &= wanted | outlook.promising[spot] }
  }

  @chosen = Stop { feature: 0, tick: 0 }
  @untried = ticks_on(on, 0, @options)
}

inline fn Fork.find_untried(edit self, on: Board) -> Bool {
  while @untried == 0 {
    if @chosen.feature + 1 == on.features.size { return false }
    @chosen.feature += 1
    @untried = ticks_on(on, @chosen.feature, @options)
  }

  true
}

// Combines the masks of a feature's spots.
inline fn ticks_on(on: Board, feature: Size, by_spot: [Ticks]) -> Ticks {
  var union: Ticks = 0
  for mask in on.features[feature].spots_in(by_spot) { union |= mask }
  union
}

fn Outlook.set_demands(edit self, on: Board, demands: Demands, closed: [Ticks]) {
  clock = ticks.before(on.steps + 1)
  for spot, place in on.spots {
    wanted = demands.wanted[place.feature]
    blocked = demands.barred[place.feature] | closed[place.feature]
    is_safe = place.feature < on.first_unsafe
    @wanted[spot] = wanted
    @allowed[spot] = if is_safe { wanted } else { clock & ~blocked }
    @stops[spot] = if place.can_step_to_safety { @allowed[spot] } else { 0 }
  }

  @add_survivable_stops(on)
}

// A self with no safe cell beside it has to go on to another stop. If there's none for it, the stop
// is a trap, and so is any that leads only there.
fn Outlook.add_survivable_stops(edit self, on: Board) {
  var has_changed = true
  while has_changed {
    has_changed = false
    for spot, allowed in @allowed {
      if @stops[spot] == allowed { continue }

      var ways_out = ticks.only(on.steps)
      for link in on.links_from(spot) { ways_out |= ticks.departures(@stops[link.spot], link.gap) }

      survivable = ticks.staying_until(ways_out, allowed)
      has_changed = has_changed or survivable != @stops[spot]
      @stops[spot] = survivable
    }
  }
}

fn Outlook.explore(edit self, on: Board) {
  @reached.fill(0)
  @spread(on.links_from_start(), ticks.only(0))
  while @changed.pop_front() is some(spot) {
    @reached[spot] = ticks.staying_from(@reached[spot], @stops[spot])
    @spread(on.links_from(spot), @reached[spot])
  }
}

inline fn Outlook.spread(edit self, links: [Link], starts: Ticks) {
  for link in links {
    added = ticks.arrivals(starts, link.gap) & @stops[link.spot] & ~@reached[link.spot]
    if added != 0 {
      @reached[link.spot] |= added
      @changed.push_back(link.spot)
    }
  }
}

// Works back from the gains that aren't covered yet, through the stops that aren't either. This
// keeps a self out of dead ends, and out of doors that it would reach too late.
fn Outlook.look_ahead(edit self, on: Board, covered: [Ticks]) {
  @promising.fill(0)
  for spot, wanted in @wanted {
    @useful[spot] = wanted & @stops[spot] & ~covered[spot]
    if @useful[spot] != 0 { @changed.push_back(spot) }
  }

  while @changed.pop_front() is some(target) {
    arrivals = ticks.staying_until(@useful[target], @stops[target] & ~covered[target])
    @useful[target] = arrivals

    // A gap is the same in both directions.
    for link in on.links_from(target) {
      Link { spot, gap } = link
      @promising[spot] |= ticks.departures(arrivals, gap)
      added = @promising[spot] & @stops[spot] & ~covered[spot] & ~@useful[spot]
      if added != 0 {
        @useful[spot] |= added
        @changed.push_back(spot)
      }
    }
  }
}

inline fn add_arrivals(edit arrivals: [Ticks], links: [Link], departure: Tick) {
  for link in links { arrivals[link.spot] |= ticks.delayed(link.gap, departure) }
}
