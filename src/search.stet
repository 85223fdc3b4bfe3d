// Looks for a combination of runs that wins with at most some number of selves.
//
// It picks a run for the last self, and then asks whether one self fewer can meet what that run
// demands. A run that would shut a door on another self is barred before it's ever combined.
import ./board { Board, Run }
import ./demands { Demands, key_size }
import ./memo { Memo, Selves }
import ./runs { RunLister }
import ./ticks { Ticks }

pub type Outcome =
  | found(List<Run>)  // The earliest self's run is first.
  | ruled_out         // No plan has this many selves, or fewer.
  | gave_up

type OutOfEffort {}

// 512 MB, and half as much again while the table is doubling.
const max_memo_words = 1 << 26

// A survey of the doors may use half of a try's effort, and one door at one tick far less.
const survey_shares = 2
const probe_shares = 50

// The working space for one self. Layer n is for a self that has at most n before it.
type Layer {
  // For each door, ticks at which those earlier selves can't have it open, whatever else they do.
  closed: List<Ticks>,
  lister: RunLister,
  rest: Demands,
  key: List<u64>,
}

// A combination is one run, or the start of one, tried together with the later selves' runs.
type Combiner { combinations: Int = 0, limit: Int = 0, memo: Memo }

// What a search learns carries over to its next try, so each try has to be on the same board.
pub type Search { layers: List<Layer>, combiner: Combiner }

pub fn Search.new(on: Board, memo_words: Size = max_memo_words) -> Search {
  Search { layers: [], combiner: Combiner { memo: Memo.new(key_size(on), memo_words) } }
}

pub fn Search.combinations(self) -> Int { @combiner.combinations }

// It gives up rather than try more than `effort` combinations to decide.
pub fn Search.try_selves(edit self, on: Board, selves: Size, effort: Size) -> Outcome {
  start = @combinations()
  while @layers.size < selves {
    closed = @survey_doors(on, start + effort / survey_shares, effort / probe_shares)
    key = List.filled(key_size(on), u64(0))
    @layers.push(Layer { closed, lister: RunLister.new(on), rest: Demands.nothing(on), key })
  }

  match @combiner.decide(on, Demands.escape(on), edit @layers[..selves], start + effort) {
    some(true) => :found(@combiner.retrace(on, edit @layers[..selves]))
    some(false) => :ruled_out
    none => :gave_up
  }
}

// Finds the ticks at which all the layers so far can't open each door. Knowing that in advance
// keeps the next self from trying every way to reach a door that it could never pass.
fn Search.survey_doors(edit self, on: Board, limit: Int, probe_effort: Int) -> List<Ticks> {
  var closed = on.no_ticks()
  for door in on.first_door..on.features.size {
    // What fewer selves can open, these can too.
    doubtful = if @layers.last() is some(fewer) {
      fewer.closed[door]
    } else {
      ticks.before(on.steps + 1)
    }

    ticks.for_each(doubtful, tick => {
      probe_limit = min(limit, @combinations() + probe_effort)
      can_open = @combiner.decide(on, Demands.open_door(on, door, tick), edit @layers, probe_limit)
      if can_open == false { closed[door] |= ticks.only(tick) }
    })
  }

  closed
}

// Returns none if the count of combinations reaches the limit first.
fn Combiner.decide(
  edit self,
  on: Board,
  demands: Demands,
  edit layers: [Layer],
  limit: Int,
) -> Bool? {
  @limit = limit
  @can_meet(on, demands, edit layers) catch _ { return none }
}

// The memo keeps only yes or no, so this finds the runs again, one self at a time. It goes over old
// ground, which isn't counted as effort.
fn Combiner.retrace(edit self, on: Board, edit layers: [Layer]) -> List<Run> {
  counted = @combinations
  @limit = Int.max_value()

  var runs = List<Run>(), demands = Demands.escape(on), left = layers.size
  while not demands.are_met() {
    left -= 1
    is_found = @find_run(on, demands, edit layers[left], edit layers[..left]) catch _ {
      panic("there's no limit on the effort")
    }

    if not is_found { panic("the search can't repeat its success") }
    runs.push(layers[left].lister.run)
    demands = layers[left].rest
  }

  @combinations = counted
  runs.reversed()
}

// Says whether the demands can be met with one self for each layer, or with fewer.
fn Combiner.can_meet(edit self, on: Board, demands: Demands, edit layers: [Layer]) -> Bool {
  if demands.are_met() { return true }
  if layers.is_empty() { return false }

  selves = Selves(u32(layers.size))
  last = layers.size - 1
  demands.write_key(on, edit layers[last].key)
  if @memo.recall(layers[last].key, selves) is some(is_enough) { return is_enough }

  // Running out of effort fails here, and so records nothing.
  is_found = @find_run(on, demands, edit layers[last], edit layers[..last])
  @memo.record(layers[last].key, selves, is_found)
  is_found
}

// If some run leaves demands that the earlier selves can meet, it leaves both in the layer.
fn Combiner.find_run(
  edit self,
  on: Board,
  demands: Demands,
  edit layer: Layer,
  edit earlier: [Layer],
) -> Bool {
  layer.lister.start(on, demands, layer.closed)
  while layer.lister.next(on) is some(found) {
    if @combinations >= @limit { fail OutOfEffort {} }
    @combinations += 1

    layer.rest.set_after(on, demands, layer.lister.run)
    match found {
      :complete => if @can_meet(on, layer.rest, edit earlier) { return true }
      // However the run goes on, the earlier selves have to do what it has missed so far. If they
      // can't, every run that starts this way is ruled out at once.
      :partial(stop) => {
        layer.rest.keep_missed(on, stop.feature, stop.tick)
        if @can_meet(on, layer.rest, edit earlier) { layer.lister.follow(on) }
      }
    }
  }

  false
}
