// Looks for a combination of runs that wins with at most some number of selves.
//
// It picks a run for the last self, and then asks whether one self fewer can meet what that run
// demands. A run that would shut a door on another self is barred before it's ever combined.
// Rewinds only cut off what would have failed, so they don't change which plan is found.
//
// A search that goes on for long takes turns with a deduction, and the first to decide answers.
import ./board { Board, Run }
import ./crowd
import ./deduction { Deduction }
import ./demands { Demands, key_size }
import ./memo { Memo, SelfCount }
import ./pacing { Pacer, Gauge }
import ./rewind { Finding, Help, Rewinder, max_crowds }
import ./runs { RunLister }
import ./ticks { Tick, Ticks }
import ./turns { Schedule, Turns, usual_schedule }

pub type Outcome =
  | found(List<Run>)  // The earliest self's run is first.
  | ruled_out         // No plan has this many selves, or fewer.
  | gave_up

// Why the search has to stop before it has decided.
type Halt = out_of_effort | deduced

// What became of a question about some demands.
type Decision = met | unmet | halted(Halt)

// 512 MB.
const max_memo_words = 1 << 26

// A survey may use half of a try's effort, and one feature at one tick far less.
const survey_shares = 2
const probe_shares = 50

// The count of combinations at which a survey stops, and how many each of its probes may try.
type Budget { limit: Int, each_probe: Int }

// What the caller wants to know about some demands.
type Goal =
  | runs   // The runs that meet them.
  | check  // Only whether they're hopeless. Passing some that are just costs time.

// What one self is known to be unable to do, even if the earlier ones have nothing else to do.
type Survey {
  // For each door, ticks at which the earlier selves can't have it open.
  closed: List<Ticks>,
  // For each feature, ticks at which neither it nor an earlier self can be there.
  unreached: List<Ticks>,
}

// The working space for one self, with a gauge for each stop of its run and one for the start.
type Layer { survey: Survey, lister: RunLister, rest: Demands, key: List<u64>, gauges: List<Gauge> }

// A combination is one run, or the start of one, tried together with the later selves' runs.
type Combiner {
  combinations: Int = 0,
  limit: Int = 0,
  memo: Memo,
  rewinder: Rewinder?,
  pacer: Pacer,
  turns: Turns,
  // A rewind can't see traps, so where there may be any, its "plausible" doesn't settle a check.
  has_traps: Bool,
}

// What a search learns carries over to its next try, so each try has to be on the same board.
pub type Search { layers: List<Layer>, combiner: Combiner }

pub fn Search.new(
  on: Board,
  memo_words: Size = max_memo_words,
  crowd_limit: Size = max_crowds,
  schedule: Schedule = usual_schedule,
) -> Search {
  combiner = Combiner {
    memo: Memo.new(memo_words),
    rewinder: Rewinder.of(on, crowd_limit),
    pacer: Pacer.new(),
    turns: Turns.new(schedule, on.spots.size, on.link_count()),
    has_traps: on.spots.any(spot => not spot.can_step_to_safety),
  }

  Search { layers: [], combiner }
}

pub fn Search.combinations(self) -> Int { @combiner.combinations }

// Says whether it has used up its head start on the deduction.
pub fn Search.has_struggled(self) -> Bool { @combiner.turns.have_begun() }

// It gives up rather than try more than `effort` combinations to decide.
pub fn Search.try_selves(edit self, on: Board, selves: Size, effort: Size) -> Outcome {
  claim if result is :ruled_out {
    (last Combiner.decide(_, _, asked, layers, _, _, _) returned :unmet
        and asked == Demands.escape(on)
        and layers.size == selves)
      or any Search.try_beside(_, _, deduction, _) returned _ {
        deduction.selves == selves and deduction.can_win == false
      }
  }

  claim if result is :found(runs) { runs.size <= selves }

  var deduction = Deduction.new(selves)
  @try_beside(on, edit deduction, effort)
}

// Tries the deduction's number of selves, and gives it its turns.
fn Search.try_beside(edit self, on: Board, edit deduction: Deduction, effort: Size) -> Outcome {
  selves = deduction.selves
  start = @combinations()
  limit = start + effort
  @combiner.pacer.set_limit(limit)
  @combiner.turns.set_limit(limit)

  budget = Budget { limit: start + effort / survey_shares, each_probe: effort / probe_shares }
  while @layers.size < selves { @add_layer(on, edit deduction, budget) }

  escape = Demands.escape(on)
  match @combiner.decide(on, escape, edit @layers[..selves], edit deduction, :runs, limit) {
    :met => :found(chosen_runs(@layers[..selves]))
    :unmet => :ruled_out
    :halted(:deduced) => if deduction.can_win == false {
      :ruled_out
    } else {
      :found(deduction.runs(on))
    }
    :halted(:out_of_effort) => :gave_up
  }
}

// Returns, for each door, the ticks at which some switch that opens it is out of reach.
fn unopened(on: Board, unreached: [Ticks]) -> List<Ticks> {
  var closed = on.no_ticks()
  for door in on.first_door..on.features.size {
    for switch in on.features[door].opened_by { closed[door] |= unreached[switch] }
  }

  closed
}

fn chosen_runs(layers: [Layer]) -> List<Run> {
  first = layers.find_last_where(layer => layer.rest.are_met()) else panic("a demand is left over")
  layers[first..].map(layer => layer.lister.run)
}

// The survey keeps the new self from trying every way to reach a door that it could never pass.
fn Search.add_layer(edit self, on: Board, edit deduction: Deduction, budget: Budget) {
  clock = ticks.before(on.steps + 1)
  if @layers.size > 1 { @survey_switches(on, edit deduction, budget) }
  unreached = if @layers.last() is some(layer) {
    copy layer.survey.unreached
  } else {
    List.filled(on.features.size, clock)
  }

  var lister = RunLister.new(on), closed = unopened(on, unreached)
  var reach = lister.reach(on, closed)
  for door in on.first_door..on.features.size {
    // What fewer selves can do, these can too.
    shut = @probe(on, door, reach[door] & unreached[door], edit deduction, budget)
    if shut == 0 { continue }
    closed[door] |= shut
    reach = lister.reach(on, closed)
  }

  if edit @combiner.rewinder is some(rewinder) { rewinder.add_rank(reach) }
  @layers.push(Layer {
    survey: Survey { closed, unreached: reach.map(mask => clock & ~mask) },
    lister,
    rest: Demands.nothing(on),
    key: List.filled(key_size(on), u64(0)),
    gauges: [],
  })
}

// Each door on the way to a switch may open in time, though they can't all open for the one walk.
fn Search.survey_switches(edit self, on: Board, edit deduction: Deduction, budget: Budget) {
  last = @layers.size - 1
  for switch in board.exit + 1..on.first_door {
    in_doubt = @layers[last - 1].survey.unreached[switch] & ~@layers[last].survey.unreached[switch]
    unheld = @probe(on, switch, in_doubt, edit deduction, budget)
    @layers[last].survey.unreached[switch] |= unheld
  }
}

// Returns those of the ticks at which the selves so far are found unable to open a door or hold a
// switch. They could all set out a tick later, so if one tick is too early, so is each before it.
fn Search.probe(
  edit self,
  on: Board,
  feature: Size,
  in_doubt: Ticks,
  edit deduction: Deduction,
  budget: Budget,
) -> Ticks {
  if in_doubt == 0 or not @rules_out(on, feature, ticks.first(in_doubt), edit deduction, budget) {
    return 0
  }

  if @rules_out(on, feature, in_doubt.bit_width() - 1, edit deduction, budget) { return in_doubt }

  var rest = in_doubt & (in_doubt - 1)
  while rest != 0 and @rules_out(on, feature, ticks.first(rest), edit deduction, budget) {
    rest &= rest - 1
  }

  in_doubt & ~rest
}

// A search that halts proves nothing about this feature, so it rules nothing out.
fn Search.rules_out(
  edit self,
  on: Board,
  feature: Size,
  tick: Tick,
  edit deduction: Deduction,
  budget: Budget,
) -> Bool {
  claim if result { Combiner.decide returned :unmet }

  needs = if feature < on.first_door {
    Demands.hold_switch(on, feature, tick)
  } else {
    Demands.open_door(on, feature, tick)
  }

  limit = min(budget.limit, @combinations() + budget.each_probe)
  @combiner.decide(on, needs, edit @layers, edit deduction, :check, limit) is :unmet
}

// The effort runs out when the count of combinations reaches the limit.
fn Combiner.decide(
  edit self,
  on: Board,
  demands: Demands,
  edit layers: [Layer],
  edit deduction: Deduction,
  goal: Goal,
  limit: Int,
) -> Decision {
  claim if result is :met | :unmet { Combiner.find_run never failed }

  @limit = limit
  is_met = @can_meet(on, demands, edit layers, edit deduction, goal) catch halt {
    return :halted(halt)
  }

  if is_met { :met } else { :unmet }
}

// Says whether the demands can be met with one self for each layer, or with fewer.
fn Combiner.can_meet(
  edit self,
  on: Board,
  demands: Demands,
  edit layers: [Layer],
  edit deduction: Deduction,
  goal: Goal,
) -> Bool {
  // Once it halts, at any depth, there's no answer and nothing more is remembered.
  claim if succeeds { Combiner.find_run never failed }
  claim before Memo.record(_, _, _, _) { Combiner.find_run never failed }

  if demands.are_met() { return true }
  if layers.is_empty() { return false }

  last = layers.size - 1
  if demands.wants_any(layers[last].survey.unreached) or demands.outnumber(on, layers.size) {
    return false
  }

  selves = SelfCount(u32(layers.size))
  demands.write_key(on, edit layers[last].key)
  recalled = @memo.recall(layers[last].key, selves)
  if recalled is some(is_enough) and (not is_enough or goal is :check) { return is_enough }

  is_found = @find_run(
    on,
    demands,
    edit layers[last],
    edit layers[..last],
    edit deduction,
    goal,
    recalled is none,
  )
  @memo.record(layers[last].key, selves, is_found)
  is_found
}

// If some run leaves demands that the earlier selves can meet, it leaves both in the layer.
fn Combiner.find_run(
  edit self,
  on: Board,
  demands: Demands,
  edit layer: Layer,
  edit earlier: [Layer],
  edit deduction: Deduction,
  goal: Goal,
  is_new: Bool,
) -> Bool {
  claim if succeeds { Combiner.find_run never failed }
  claim before RunLister.abandon(_) {
    last Rewinder.rewind returned report and report.finding is :ruled_out
  }

  // It says no only when a hold is out of reach or no run is left, and never for want of effort.
  claim if succeeds and not result {
    last RunLister.can_reach_each returned false or layer.lister.is_finished()
  }

  layer.lister.start(on, demands, layer.survey.closed)

  // Earlier selves have fewer helpers and more bars, so what this one can't reach, they can't.
  if not layer.lister.can_reach_each(on, demands) { return false }

  layer.gauges.clear()
  layer.gauges.push(if is_new { @pacer.eager_gauge() } else { @pacer.gauge() })
  while layer.lister.back_up(on) {
    kept = layer.lister.stop_count() + 1
    if layer.gauges.get(kept) is some(gauge) { @pacer.record_failure(gauge) }
    layer.gauges.truncate(kept)

    match @rewind_if_due(on, demands, edit layer, earlier.size + 1) {
      :ruled_out => {
        layer.lister.abandon()
        continue
      }
      :plausible => if goal is :check and not @has_traps { return true }
      :gave_up => {}
    }

    found = layer.lister.next(on) else panic("back_up said that there's a next run")
    @count_combination(on, edit deduction)

    layer.rest.set_after(on, demands, layer.lister.run)
    match found {
      :complete => if @can_meet(on, layer.rest, edit earlier, edit deduction, goal) { return true }
      :partial(stop) => {
        // However a run goes on, the earlier selves have to do what it has missed so far. If they
        // can't, every run that starts this way is ruled out at once.
        layer.rest.keep_missed(on, stop.feature, stop.tick)
        if not @can_meet(on, layer.rest, edit earlier, edit deduction, :check) { continue }
        layer.lister.follow(on)
        layer.gauges.push(@pacer.gauge())
      }
    }
  }

  @pacer.record_failure(layer.gauges[0])
  false
}

// The deduction first gets its turn, if one is due. Once it has an answer, that halts every search
// in the try, even one that has no effort left.
inline fn Combiner.count_combination(edit self, on: Board, edit deduction: Deduction) {
  has_effort = @combinations < @limit
  if has_effort and deduction.can_win is none and @turns.due() is some(looks) {
    @turns.record(deduction.advance(on, looks))
  }

  if deduction.can_win is not none { fail Halt.deduced }
  if not has_effort { fail Halt.out_of_effort }

  @combinations += 1
  @pacer.count_combination()
  @turns.count_combination()
}

// Judges every run that begins with the layer's stops so far.
inline fn Combiner.rewind_if_due(
  edit self,
  on: Board,
  demands: Demands,
  edit layer: Layer,
  selves: Size,
) -> Finding {
  edit rewinder = @rewinder else return :gave_up

  // One self's runs are quicker to list.
  if selves == 1 or selves > crowd.max_selves { return :gave_up }

  for help in Help.all {
    effort = @pacer.effort_due(layer.gauges[layer.gauges.size - 1], help) else continue
    layer.rest.set_after(on, demands, layer.lister.run)

    // A few selves have so few orders that it costs no more to be exact.
    kind: Help = if selves <= 3 { :from_earlier } else { help }
    report = rewinder.rewind(layer.rest, selves, layer.lister.last_stop(), kind, effort)
    @pacer.record(edit layer.gauges, help, report)
    @turns.count_rewind(report)
    if report.finding is not :gave_up { return report.finding }
  }

  :gave_up
}
