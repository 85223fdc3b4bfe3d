// Finds where each self can't be, given how many selves come before it, so that no run is tried
// that goes there. Each *probe* is a small search, for one switch or door at one tick.
part of search

// What one self is known to be unable to do, even if the earlier ones have nothing else to do.
type Survey {
  // For each door, ticks at which the earlier selves can't have it open.
  closed: List<Ticks>,
  // For each feature, ticks at which neither it nor an earlier self can be there.
  unreached: List<Ticks>,
}

// A survey may use half of a try's effort, and one feature at one tick far less.
const survey_shares = 2
const probe_shares = 50

// The count of combinations at which a survey stops, and how many each of its probes may try.
type Budget { limit: Int, each_probe: Int }

// `start` is the count of combinations as the try begins.
fn Budget.new(start: Int, effort: Size) -> Budget {
  Budget { limit: start + effort / survey_shares, each_probe: effort / probe_shares }
}

// The survey keeps the new self from trying every way to reach a door that it could never pass.
fn Search.add_layer(edit self, on: Board, edit deduction: Deduction, budget: Budget) {
  clock = ticks.before(on.steps + 1)
  if @layers.size > 1 { @survey_switches(on, edit deduction, budget) }
  unreached = if @layers.last() is some(layer) {
    copy layer.survey.unreached
  } else {
    List.filled(on.features.size, clock)
  }

  var lister = RunLister.new(on), closed = unopened(on, unreached)
  var reach = lister.reach(on, closed)
  for door in on.first_door..on.features.size {
    // What fewer selves can do, these can too.
    shut = @probe(on, door, reach[door] & unreached[door], edit deduction, budget)
    if shut == 0 { continue }
    closed[door] |= shut
    reach = lister.reach(on, closed)
  }

  if edit @combiner.rewinder is some(rewinder) { rewinder.add_rank(reach) }
  @layers.push(Layer {
    survey: Survey { closed, unreached: reach.map(mask => clock & ~mask) },
    lister,
    rest: Demands.nothing(on),
    key: List.filled(key_size(on), u64(0)),
    gauges: [],
  })
}

// Each door on the way to a switch may open in time, though they can't all open for the one walk.
fn Search.survey_switches(edit self, on: Board, edit deduction: Deduction, budget: Budget) {
  last = @layers.size - 1
  for switch in board.exit + 1..on.first_door {
    in_doubt = @layers[last - 1].survey.unreached[switch] & ~@layers[last].survey.unreached[switch]
    unheld = @probe(on, switch, in_doubt, edit deduction, budget)
    @layers[last].survey.unreached[switch] |= unheld
  }
}

// Returns those of the ticks at which the selves so far are found unable to open a door or hold a
// switch. They could all set out a tick later, so if one tick is too early, so is each before it.
fn Search.probe(
  edit self,
  on: Board,
  feature: Size,
  in_doubt: Ticks,
  edit deduction: Deduction,
  budget: Budget,
) -> Ticks {
  if in_doubt == 0 or not @rules_out(on, feature, ticks.first(in_doubt), edit deduction, budget) {
    return 0
  }

  if @rules_out(on, feature, in_doubt.bit_width() - 1, edit deduction, budget) { return in_doubt }

  var rest = in_doubt & (in_doubt - 1)
  while rest != 0 and @rules_out(on, feature, ticks.first(rest), edit deduction, budget) {
    rest &= rest - 1
  }

  in_doubt & ~rest
}

// A search that halts proves nothing about this feature, so it rules nothing out.
fn Search.rules_out(
  edit self,
  on: Board,
  feature: Size,
  tick: Tick,
  edit deduction: Deduction,
  budget: Budget,
) -> Bool {
  claim if result { Combiner.decide returned :unmet }

  needs = if feature < on.first_door {
    Demands.hold_switch(on, feature, tick)
  } else {
    Demands.open_door(on, feature, tick)
  }

  limit = min(budget.limit, @combinations() + budget.each_probe)
  @combiner.decide(on, needs, edit @layers, edit deduction, :check, limit) is :unmet
}

// Returns, for each door, the ticks at which some switch that opens it is out of reach.
fn unopened(on: Board, unreached: [Ticks]) -> List<Ticks> {
  var closed = on.no_ticks()
  for door in on.first_door..on.features.size {
    for switch in on.features[door].opened_by { closed[door] |= unreached[switch] }
  }

  closed
}
