// Looks for a combination of runs that wins with at most some number of selves.
//
// It picks a run for the last self, and then asks whether one self fewer can meet what that run
// demands. A run that would shut a door on another self is barred before it's ever combined.
import ./board { Board, Run }
import ./demands { Demands, key_size }
import ./memo { Memo, Selves }
import ./runs { RunLister }
import ./ticks { Ticks }

pub type Outcome =
  | found(List<Run>)  // The earliest self's run is first.
  | ruled_out         // No plan has this many selves, or fewer.
  | gave_up

type OutOfEffort {}

// 512 MB, and half as much again while the table is doubling.
const max_memo_words = 1 << 26

// A survey may use half of a try's effort, and one feature at one tick far less.
const survey_shares = 2
const probe_shares = 50

// What some number of selves are known to be unable to do, even with nothing else to do.
type Survey {
  // For each switch, ticks at which none of them can hold it.
  unheld: List<Ticks>,
  // For each door, ticks at which they can't have it open.
  closed: List<Ticks>,
}

// The working space for one self. Layer n has a survey of the n selves that may come before it.
type Layer { earlier: Survey, lister: RunLister, rest: Demands, key: List<u64> }

// A combination is one run, or the start of one, tried together with the later selves' runs.
type Combiner { combinations: Int = 0, limit: Int = 0, memo: Memo }

// What a search learns carries over to its next try, so each try has to be on the same board.
pub type Search { layers: List<Layer>, combiner: Combiner }

pub fn Search.new(on: Board, memo_words: Size = max_memo_words) -> Search {
  Search { layers: [], combiner: Combiner { memo: Memo.new(key_size(on), memo_words) } }
}

pub fn Search.combinations(self) -> Int { @combiner.combinations }

// It gives up rather than try more than `effort` combinations to decide.
pub fn Search.try_selves(edit self, on: Board, selves: Size, effort: Size) -> Outcome {
  start = @combinations()
  while @layers.size < selves {
    earlier = @survey(on, start + effort / survey_shares, effort / probe_shares)
    key = List.filled(key_size(on), u64(0))
    @layers.push(Layer { earlier, lister: RunLister.new(on), rest: Demands.nothing(on), key })
  }

  match @combiner.decide(on, Demands.escape(on), edit @layers[..selves], start + effort) {
    some(true) => :found(@combiner.retrace(on, edit @layers[..selves]))
    some(false) => :ruled_out
    none => :gave_up
  }
}

// Surveys the layers so far. That keeps the next self from trying every way to reach a door that it
// could never pass. A probe that runs out of effort proves nothing, so its tick is left out.
fn Search.survey(edit self, on: Board, limit: Int, probe_effort: Int) -> Survey {
  // What fewer selves can do, these can too.
  var survey = if @layers.last() is some(fewer) {
    copy fewer.earlier
  } else {
    Survey.all_in_doubt(on)
  }

  for switch in board.exit + 1..on.first_door {
    ticks.for_each(replace(edit survey.unheld[switch], 0), tick => {
      if @rules_out(on, Demands.hold_switch(on, switch, tick), limit, probe_effort) {
        survey.unheld[switch] |= ticks.only(tick)
      }
    })
  }

  for door in on.first_door..on.features.size {
    ticks.for_each(replace(edit survey.closed[door], 0), tick => {
      needs = Demands.open_door(on, door, tick)
      if needs.wants_any(survey.unheld) or @rules_out(on, needs, limit, probe_effort) {
        survey.closed[door] |= ticks.only(tick)
      }
    })
  }

  survey
}

fn Survey.all_in_doubt(on: Board) -> Survey {
  var survey = Survey { unheld: on.no_ticks(), closed: on.no_ticks() }
  survey.unheld[board.exit + 1..on.first_door].fill(ticks.before(on.steps + 1))
  survey.closed[on.first_door..].fill(ticks.before(on.steps + 1))
  survey
}

fn Search.rules_out(edit self, on: Board, demands: Demands, limit: Int, effort: Int) -> Bool {
  @combiner.decide(on, demands, edit @layers, min(limit, @combinations() + effort)) == false
}

// Returns none if the count of combinations reaches the limit first.
fn Combiner.decide(
  edit self,
  on: Board,
  demands: Demands,
  edit layers: [Layer],
  limit: Int,
) -> Bool? {
  @limit = limit
  @can_meet(on, demands, edit layers) catch _ { return none }
}

// The memo keeps only yes or no, so this finds the runs again, one self at a time. It goes over old
// ground, which isn't counted as effort.
fn Combiner.retrace(edit self, on: Board, edit layers: [Layer]) -> List<Run> {
  counted = @combinations
  @limit = Int.max_value()

  var runs = List<Run>(), demands = Demands.escape(on), left = layers.size
  while not demands.are_met() {
    left -= 1
    is_found = @find_run(on, demands, edit layers[left], edit layers[..left]) catch _ {
      panic("there's no limit on the effort")
    }

    if not is_found { panic("the search can't repeat its success") }
    runs.push(layers[left].lister.run)
    demands = layers[left].rest
  }

  @combinations = counted
  runs.reversed()
}

// Says whether the demands can be met with one self for each layer, or with fewer.
fn Combiner.can_meet(edit self, on: Board, demands: Demands, edit layers: [Layer]) -> Bool {
  if demands.are_met() { return true }
  if layers.is_empty() or demands.outnumber(on, layers.size) { return false }

  selves = Selves(u32(layers.size))
  last = layers.size - 1
  demands.write_key(on, edit layers[last].key)
  if @memo.recall(layers[last].key, selves) is some(is_enough) { return is_enough }

  // Running out of effort fails here, and so records nothing.
  is_found = @find_run(on, demands, edit layers[last], edit layers[..last])
  @memo.record(layers[last].key, selves, is_found)
  is_found
}

// If some run leaves demands that the earlier selves can meet, it leaves both in the layer.
fn Combiner.find_run(
  edit self,
  on: Board,
  demands: Demands,
  edit layer: Layer,
  edit earlier: [Layer],
) -> Bool {
  layer.lister.start(on, demands, layer.earlier.closed)

  // Earlier selves have fewer helpers and more bars, so what this one can't reach, they can't.
  if not layer.lister.can_reach_each(on, demands) { return false }

  while layer.lister.next(on) is some(found) {
    if @combinations >= @limit { fail OutOfEffort {} }
    @combinations += 1

    layer.rest.set_after(on, demands, layer.lister.run)

    // However a run goes on, the earlier selves have to do what it has missed so far. If they
    // can't, every run that starts this way is ruled out at once.
    if found is :partial(stop) { layer.rest.keep_missed(on, stop.feature, stop.tick) }
    if layer.rest.wants_any(layer.earlier.unheld) { continue }
    if not @can_meet(on, layer.rest, edit earlier) { continue }

    match found {
      :partial(_) => layer.lister.follow(on)
      :complete => return true
    }
  }

  false
}
