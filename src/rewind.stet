// Rules out whole families of runs at once, by winding the clock back from the last wanted hold.
//
// The search fixes every tick of one run before it turns to the next, so it can meet one obstacle
// under millions of timings. A rewind takes all the selves back together, and asks only whether
// they could all have come from the start. It ignores how a self gets away after its last hold, so
// it may pass demands that can't be met, but it never rules out any that can.
//
// It's best to take a self back through a door as soon as it can be, so a door is tried only when
// something has just woken it.
//
// A self's *rank* is the number of selves that come before it.
import ./board { Board }
import ./crowd { Count, Crowd, SelfSet, Who, below, max_selves, nobody, row, those }
import ./crowds { Crowds }
import ./demands { Demands }
import ./rooms { Doors, Features, Rooms, Whereabouts, anywhere, gone, lanes, room_of, start_room }
import ./runs { Stop }
import ./ticks { Tick, Ticks }

// About 50 MB with 8 selves. A rewind gives up at this many, and earlier ones are forgotten.
pub const max_crowds = 1 << 19
const crowds_revised_per_beat = 8

pub type Help =
  | from_anyone   // Selves are alike, which is far quicker, but lets a later one help an earlier.
  | from_earlier  // Each self keeps its rank.

pub type Finding = ruled_out | plausible | gave_up

// What a rewind can find while it still has crowds to go on from.
type EarlyFinding = Finding where it != :ruled_out

// The effort is a count of *beats*. It takes one to try one way to take a crowd back a tick.
pub data Report { finding: Finding, effort: Int }

// What's been chosen so far for one tick.
type Choices {
  held: Features = 0,
  barred: Features,
  woken: Doors,
  // The selves that are on a switch or in a door.
  busy: SelfSet = 0,
  // The selves that are beside a door, and could still be put in it.
  at_doors: SelfSet,
}

// What's asked of the selves at one tick. The last self has to be on the feature in `stop`, if any.
type Cue { wanted: Features = 0, barred: Features = 0, stop: Features = 0, wakes: Doors = 0 }
type Script = [Cue; 64]

// What's kept of a rewind, since the next one with as many selves often differs at just a few
// ticks.
type Trail { script: List<Cue>, crowds: Crowds }

fn Trail.new(selves: Count) -> Trail { Trail { script: [], crowds: Crowds.new(selves) } }

pub type Rewinder {
  map: Rooms,
  tick_count: Size,
  crowd_limit: Size,
  ranks_known: Count = 0,
  // By tick and post, the ranks of self that can be there, having come from within its room.
  post_ranks: List<u16>,
  // For each rank, the whereabouts from which there's time to get back to the start. It's by tick
  // and room for the first row of ranks, and then likewise for the next.
  ways_home: List<[Whereabouts; row]> = [],
  // For each room, the first tick at which the highest rank can be there.
  depths: List<u8>,
  // The last rewind for each number of selves and kind of help.
  trails: List<Trail> = [],
  crowds: Crowds = Crowds.new(0),

  // The question, with the demands arranged by tick.
  help: Help = :from_anyone,
  selves: Count = 0,
  script: Script = [Cue {}; 64],
  first_demand: Tick = 0,
  effort_left: Int = 0,
  finding: EarlyFinding? = none,

  // The crowd that's being taken back from this tick, and what it's becoming.
  tick: Tick = 1,
  awake: Doors = 0,
  now: Crowd = [nobody; max_selves],
  before: Crowd = [nobody; max_selves],
  // The ranks that each self could have, going by what it does at this tick.
  ranks: [SelfSet; max_selves] = [0; max_selves],
  // The selves that may be crossing an unsafe switch, and so depend on what the others bar.
  exposed: SelfSet = 0,
  // The selves that could be anywhere.
  unplaced: SelfSet = 0,
  holders: [u8; 64] = [0; 64],
}

// Returns none if the board doesn't fit into rooms.
pub fn Rewinder.of(on: Board, crowd_limit: Size = max_crowds) -> Rewinder? {
  map = try Rooms.of(on)
  tick_count = on.steps + 1
  room_count = map.all.size
  post_ranks = List.filled(tick_count * map.posts.size, u16(0))
  Rewinder { map, tick_count, crowd_limit, post_ranks, depths: List.filled(room_count, u8(0)) }
}

// `reach` has, for each feature, the ticks at which a self of the next rank might be there.
pub fn Rewinder.add_rank(edit self, reach: [Ticks]) {
  rank = @ranks_known
  if rank == max_selves { return }
  @ranks_known += 1
  for _ in Help.all { @trails.push(Trail.new(rank + 1)) }

  table_size = @tick_count * @map.all.size
  first = rank / row * table_size
  @ways_home.grow_to(first + table_size, [lanes; row])
  for index in start_room..@map.all.size {
    room = @map.all[index]

    // Whatever a self last stood on, it wasn't there before it could first reach it.
    var arrivals = [u64(0); 65], rest = room.doors | room.unsafe_switches
    arrivals[0] = room.start
    while rest != 0 {
      post = @map.first_post(room, rest)
      arrivals[reach[post.feature].trailing_zeros()] |= post.here & lanes
      rest &= rest - 1
    }

    var ways: Whereabouts = 0
    for tick in 0..@tick_count {
      ways |= ((ways & ~room.lasting) << 1) | arrivals[tick]

      // Handing out ranks lowest first is only right if a higher one can do all that a lower can.
      at = tick * @map.all.size + index
      if rank > 0 {
        ways |= @ways_home[(rank - 1) / row * table_size + at][(rank - 1) % row]
      }

      @ways_home[first + at][rank % row] = ways
      if ways == 0 { @depths[index] = u8(tick + 1) }
    }
  }

  // Whatever one rank can do, the higher ones can too.
  for index, post in @map.posts {
    ticks.for_each(reach[post.feature] & ~ticks.only(0), tick => {
      ways = @ways_home[first + (tick - 1) * @map.all.size + room_of(post.here)][rank % row]
      if post.before & ways != 0 {
        @post_ranks[tick * @map.posts.size + index] |= u16.max_value() <<% rank
      }
    })
  }
}

spec fn was_cut_short() -> Bool { Rewinder.spend returned false }

// Asks whether this many selves could meet the demands. If the last of them has begun its run,
// `stop` is where it has got to, and the demands include what it has needed so far.
pub simd fn Rewinder.rewind(
  edit self,
  demands: Demands,
  selves: Count,
  stop: Stop?,
  help: Help,
  effort: Int,
) -> Report {
  require 0 < selves <= @ranks_known

  // It rules demands out only when no crowd is left, and no beat was refused for want of effort or
  // room.
  claim if result.finding is :ruled_out {
    last Crowds.take_next returned none and not was_cut_short()
  }

  var moments: Ticks = if stop is some(last) { ticks.only(last.tick) } else { 0 }
  for mask in demands.wanted { moments |= mask }
  if moments == 0 { return Report { finding: :plausible, effort: 0 } }

  length = moments.bit_width()
  @script.fill(Cue {})
  for feature, wanted in demands.wanted {
    bit = u64(1) << feature
    ticks.for_each(wanted, tick => @script[tick].wanted |= bit)
    ticks.for_each(demands.barred[feature] & ticks.before(length), tick => {
      @script[tick].barred |= bit
      @script[tick].wakes |= @map.served_by[feature]
    })
  }

  if stop is some(last) { @script[last.tick].stop = u64(1) << last.feature }

  if @trails.sum(other => other.crowds.peak_size()) > @crowd_limit {
    for index, edit other in @trails { other = Trail.new(index / Help.all.size + 1) }
  }

  slot = (selves - 1) * Help.all.size + Int(help)
  edit trail = @trails[slot]
  trail.script.grow_to(@tick_count, Cue {})
  var changed: Ticks = 0
  for tick, edit cue in trail.script {
    if replace(edit cue, @script[tick]) != @script[tick] { changed |= ticks.only(tick) }
  }

  swap(edit @crowds, edit trail.crowds)
  (@help, @selves, @first_demand) = (help, selves, ticks.first(moments))
  (@effort_left, @finding) = (effort - @crowds.size() / crowds_revised_per_beat, none)
  @before.fill(nobody)
  @crowds.revise(changed)
  @crowds.add(length - 1, [anywhere; max_selves], u32.max_value(), () => 0)
  while @finding is none {
    next = @crowds.take_next(edit @now) else break
    (@tick, @awake) = next
    if @tick == 0 { continue }
    last_stop = @script[@tick].stop
    if last_stop == 0 { @step_back() } else { @step_back_to(last_stop.trailing_zeros()) }
  }

  swap(edit @crowds, edit @trails[slot].crowds)
  Report { finding: @finding else :ruled_out, effort: effort - @effort_left }
}

// The last self has to be on this feature now. From here back, its run is in the demands.
fn Rewinder.step_back_to(edit self, feature: Size) {
  claim if old @finding is not none or was_cut_short() { @finding is not none }

  for who in (if @help is :from_earlier { @selves - 1 } else { 0 })..@selves {
    place = @now[who]
    if @has_twin(who, 0) { continue }
    if not @map.posts_of[feature].any(post => @map.posts[post].is_in(place)) { continue }
    @now[who] = gone
    @step_back()
    @now[who] = place
  }
}

// Adds each crowd that could have come a tick before this one.
simd fn Rewinder.step_back(edit self) {
  claim if old @finding is not none or was_cut_short() { @finding is not none }

  barred = @script[@tick].barred
  last = below(@selves) & ~(below(@selves) >> 1)
  var at_doors: SelfSet = 0, exposed: SelfSet = 0
  var woken = @map.always_awake | @script[@tick].wakes
  for who in 0..@selves {
    place = @now[who]
    room = @map.all[room_of(place)]
    at_doors |= u32(place & room.doors != 0) << who
    idle = @map.idle(place, barred)
    exposed |= u32(idle.is_exposed) << who
    woken |= idle.wakes
    @before[who] = idle.before
    @ranks[who] = if place == gone { last } else { @ranks_from(@before[who]) & @ranks_for(who) }
  }

  @exposed = exposed
  @unplaced = those(@selves, who => @now[who] == anywhere)
  @hold(@script[@tick].wanted, @selves, Choices { barred, woken, at_doors })
}

// Returns the ranks that a self could have, if this is where it was a tick ago.
inline fn Rewinder.ranks_from(self, before: Whereabouts) -> SelfSet {
  at = (@tick - 1) * @map.all.size + room_of(before)
  low = @ways_home[at]
  high = @ways_home[@ways_home.size - @tick_count * @map.all.size + at]
  those(@selves, rank => before & (if rank < row { low[rank] } else { high[rank - row] }) != 0)
}

inline fn Rewinder.ranks_on(self, post: u16) -> SelfSet {
  @post_ranks[@tick * @map.posts.size + post]
}

inline fn Rewinder.ranks_for(self, who: Who) -> SelfSet {
  if @help is :from_earlier { u32(1) << who } else { below(@selves) }
}

// Says whether the self before this one is free and is just like it, and so stands for both.
inline fn Rewinder.has_twin(self, who: Who, busy: SelfSet) -> Bool {
  @help is :from_anyone and who > 0 and @now[who - 1] == @now[who] and (busy >> (who - 1)) & 1 == 0
}

// Tries each way to have these switches held by the first few selves, and goes on from there.
inline fn Rewinder.hold(edit self, switches: Features, helpers: Count, choices: Choices) {
  if switches == 0 { @enter_doors(choices) } else { @hold_first(switches, helpers, choices) }
}

simd fn Rewinder.hold_first(edit self, switches: Features, helpers: Count, choices: Choices) {
  claim if old @finding is not none or was_cut_short() { @finding is not none }

  switch = switches.trailing_zeros()
  others = switches & (switches - 1)
  var is_dead_end = true
  if (choices.held >> switch) & 1 == 1 {
    if @holders[switch] < helpers { return @hold(others, helpers, choices) }
  } else if (choices.barred >> switch) & 1 == 0 {
    for index in 0..@map.posts_of[switch].size {
      post = @map.posts_of[switch][index]
      before = @map.posts[post].before
      woken = choices.woken | @map.posts[post].wakes
      held = choices.held | (u64(1) << switch)
      barred = choices.barred | @map.posts[post].clashes

      var able = those(helpers, who => @map.posts[post].is_in(@now[who])) & ~choices.busy
      if @help is :from_earlier { able &= @ranks_on(post) }
      if @help is :from_anyone and able & ~@unplaced != 0 { able &= ~@unplaced }

      while able != 0 and @finding is none {
        who = able.bit_width() - 1
        able ^= u32(1) << who
        if @help is :from_anyone and @is_freer_than_any(who, able) { continue }
        ranks = @ranks_on(post) & @ranks_for(who)
        if ranks == 0 { continue }

        is_dead_end = false
        @holders[switch] = u8(who)
        idle = (replace(edit @before[who], before), replace(edit @ranks[who], ranks))
        busy = choices.busy | (u32(1) << who)
        @hold(others, helpers, Choices { ..choices, held, barred, woken, busy })
        (@before[who], @ranks[who]) = idle
      }
    }
  }

  if is_dead_end { _ = @spend() }
}

// Of two selves that could do a job, it's best to tie down the one that has fewer options. That one
// comes first, since the crowd is sorted.
inline fn Rewinder.is_freer_than_any(self, who: Who, others: SelfSet) -> Bool {
  var rest = others
  while rest != 0 {
    if @now[rest.trailing_zeros()] & ~@now[who] == 0 { return true }
    rest &= rest - 1
  }

  false
}

// Tries the tick as it is, and with each further set of selves in doors.
simd fn Rewinder.enter_doors(edit self, choices: Choices) {
  claim if old @finding is not none or was_cut_short() { @finding is not none }

  @finish_tick(choices)

  var at_doors = choices.at_doors & ~choices.busy
  while at_doors != 0 and @finding is none {
    who = at_doors.trailing_zeros()
    at_doors &= at_doors - 1
    if @has_twin(who, choices.busy) { continue }

    room = room_of(@now[who])
    helpers = if @help is :from_earlier { who } else { @selves }
    busy = choices.busy | (u32(1) << who)
    idle = (@before[who], @ranks[who])
    var doors = @now[who] & @map.all[room].doors
    while doors != 0 {
      post = @map.all[room].post_at[doors.trailing_zeros()]
      doors &= doors - 1
      door = @map.posts[post].feature
      if @map.posts[post].serves & @awake == 0 or (choices.barred >> door) & 1 == 1 { continue }

      barred = choices.barred | @map.posts[post].clashes
      for way in 0..@map.posts[post].ways_in.size {
        way_in = @map.posts[post].ways_in[way]
        @ranks[who] = @ranks_on(way_in) & @ranks_for(who)
        if @ranks[who] == 0 { continue }
        @before[who] = @map.posts[way_in].before
        woken = choices.woken | @map.posts[way_in].wakes
        @hold(@map.posts[post].opened_by, helpers, Choices {
          ..choices,
          barred,
          woken,
          busy,
          at_doors,
        })
      }
    }

    (@before[who], @ranks[who]) = idle
  }
}

inline fn Rewinder.finish_tick(edit self, choices: Choices) {
  if not @spend() { return }

  // Each self takes the lowest rank that it could have and that's left.
  var unused = below(@selves)
  for ranks in @ranks[..@selves] {
    options = ranks & unused
    unused ^= options & (0 -% options)
  }

  if unused != 0 { return }

  var places = copy @before, exposed = @exposed & ~choices.busy
  if choices.barred == @script[@tick].barred { exposed = 0 }
  while exposed != 0 {
    who = exposed.trailing_zeros()
    exposed &= exposed - 1
    places[who] = @map.idle(@now[who], choices.barred).before
    if places[who] != @before[who] and @ranks_from(places[who]) & @ranks_for(who) == 0 { return }
  }

  if @tick <= @first_demand
      and places[..@selves].all(place => @map.is_clear_to_start(place, @tick - 1)) {
    @finding = :plausible
    return
  }

  if @help is :from_anyone { crowd.sort(edit places, @selves) }

  // A crowd that's near the start with plenty of time is the likeliest to get there.
  @crowds.add(@tick - 1, places, choices.woken, () => {
    @tick_count - @tick + 2 * places[..@selves].sum(place => Int(@depths[room_of(place)]))
  })
}

// Counts a beat, and says whether the rewind goes on.
inline fn Rewinder.spend(edit self) -> Bool {
  if @finding is not none { return false }
  if @effort_left <= 0 or @crowds.size() >= @crowd_limit {
    @finding = :gave_up
    return false
  }

  @effort_left -= 1
  true
}
