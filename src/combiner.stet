// Says whether some selves can meet some demands, by combining their runs.
//
// It picks a run for the last self, and then asks whether one self fewer can meet what that run
// demands. A run that would shut a door on another self is barred before it's ever combined. The
// answers are remembered, so runs that leave the same demands are searched once.
//
// Rewinds only cut off what would have failed, so they don't change which plan is found.
part of search

// Why the search has to stop before it has decided.
type Halt = out_of_effort | deduced

// What became of a question about some demands.
type Decision = met | unmet | halted(Halt)

// What the caller wants to know about some demands.
type Goal =
  | runs   // The runs that meet them.
  | check  // Only whether they're hopeless. Passing some that are just costs time.

// The working space for one self, with a gauge for each stop of its run and one for the start.
type Layer { survey: Survey, lister: RunLister, rest: Demands, key: List<u64>, gauges: List<Gauge> }

// A combination is one run, or the start of one, tried together with the later selves' runs.
type Combiner {
  combinations: Int = 0,
  limit: Int = 0,
  memo: Memo,
  rewinder: Rewinder?,
  pacer: Pacer,
  turns: Turns,
  // A rewind can't see traps, so where there may be any, its "plausible" doesn't settle a check.
  has_traps: Bool,
}

// The effort runs out when the count of combinations reaches the limit.
fn Combiner.decide(
  edit self,
  on: Board,
  demands: Demands,
  edit layers: [Layer],
  edit deduction: Deduction,
  goal: Goal,
  limit: Int,
) -> Decision {
  claim if result is :met | :unmet { Combiner.find_run never failed }

  @limit = limit
  is_met = @can_meet(on, demands, edit layers, edit deduction, goal) catch halt {
    return :halted(halt)
  }

  if is_met { :met } else { :unmet }
}

// Says whether the demands can be met with one self for each layer, or with fewer.
fn Combiner.can_meet(
  edit self,
  on: Board,
  demands: Demands,
  edit layers: [Layer],
  edit deduction: Deduction,
  goal: Goal,
) -> Bool {
  // Once it halts, at any depth, there's no answer and nothing more is remembered.
  claim if succeeds { Combiner.find_run never failed }
  claim before Memo.record(_, _, _, _) { Combiner.find_run never failed }

  if demands.are_met() { return true }
  if layers.is_empty() { return false }

  last = layers.size - 1
  if demands.wants_any(layers[last].survey.unreached) or demands.outnumber(on, layers.size) {
    return false
  }

  selves = SelfCount(u32(layers.size))
  demands.write_key(on, edit layers[last].key)
  recalled = @memo.recall(layers[last].key, selves)
  if recalled is some(is_enough) and (not is_enough or goal is :check) { return is_enough }

  is_found = @find_run(
    on,
    demands,
    edit layers[last],
    edit layers[..last],
    edit deduction,
    goal,
    recalled is none,
  )
  @memo.record(layers[last].key, selves, is_found)
  is_found
}

// If some run leaves demands that the earlier selves can meet, it leaves both in the layer.
fn Combiner.find_run(
  edit self,
  on: Board,
  demands: Demands,
  edit layer: Layer,
  edit earlier: [Layer],
  edit deduction: Deduction,
  goal: Goal,
  is_new: Bool,
) -> Bool {
  claim if succeeds { Combiner.find_run never failed }
  claim before RunLister.abandon(_) {
    last Rewinder.rewind returned report and report.finding is :ruled_out
  }

  // It says no only when a hold is out of reach or no run is left, and never for want of effort.
  claim if succeeds and not result {
    last RunLister.can_reach_each returned false or layer.lister.is_finished()
  }

  layer.lister.start(on, demands, layer.survey.closed)

  // Earlier selves have fewer helpers and more bars, so what this one can't reach, they can't.
  if not layer.lister.can_reach_each(on, demands) { return false }

  layer.gauges.clear()
  layer.gauges.push(if is_new { @pacer.eager_gauge() } else { @pacer.gauge() })
  while layer.lister.back_up(on) {
    kept = layer.lister.stop_count() + 1
    if layer.gauges.get(kept) is some(gauge) { @pacer.record_failure(gauge) }
    layer.gauges.truncate(kept)

    match @rewind_if_due(on, demands, edit layer, earlier.size + 1) {
      :ruled_out => {
        layer.lister.abandon()
        continue
      }
      :plausible => if goal is :check and not @has_traps { return true }
      :gave_up => {}
    }

    found = layer.lister.next(on) else panic("back_up said that there's a next run")
    @count_combination(on, edit deduction)

    layer.rest.set_after(on, demands, layer.lister.run)
    match found {
      :complete => if @can_meet(on, layer.rest, edit earlier, edit deduction, goal) { return true }
      :partial(stop) => {
        // However a run goes on, the earlier selves have to do what it has missed so far. If they
        // can't, every run that starts this way is ruled out at once.
        layer.rest.keep_missed(on, stop.feature, stop.tick)
        if not @can_meet(on, layer.rest, edit earlier, edit deduction, :check) { continue }
        layer.lister.follow(on)
        layer.gauges.push(@pacer.gauge())
      }
    }
  }

  @pacer.record_failure(layer.gauges[0])
  false
}

// The deduction first gets its turn, if one is due. Once it has an answer, that halts every search
// in the try, even one that has no effort left.
inline fn Combiner.count_combination(edit self, on: Board, edit deduction: Deduction) {
  has_effort = @combinations < @limit
  if has_effort and deduction.can_win is none and @turns.due() is some(looks) {
    @turns.record(deduction.advance(on, looks))
  }

  if deduction.can_win is not none { fail Halt.deduced }
  if not has_effort { fail Halt.out_of_effort }

  @combinations += 1
  @pacer.count_combination()
  @turns.count_combination()
}

// Judges every run that begins with the layer's stops so far.
inline fn Combiner.rewind_if_due(
  edit self,
  on: Board,
  demands: Demands,
  edit layer: Layer,
  selves: Size,
) -> Finding {
  edit rewinder = @rewinder else return :gave_up

  // One self's runs are quicker to list.
  if selves == 1 or selves > crowd.max_selves { return :gave_up }

  for help in Help.all {
    effort = @pacer.effort_due(layer.gauges[layer.gauges.size - 1], help) else continue
    layer.rest.set_after(on, demands, layer.lister.run)

    // A few selves have so few orders that it costs no more to be exact.
    kind: Help = if selves <= 3 { :from_earlier } else { help }
    report = rewinder.rewind(layer.rest, selves, layer.lister.last_stop(), kind, effort)
    @pacer.record(edit layer.gauges, help, report)
    @turns.count_rewind(report)
    if report.finding is not :gave_up { return report.finding }
  }

  :gave_up
}
