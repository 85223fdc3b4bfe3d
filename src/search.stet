// Looks for a combination of runs that wins with at most some number of selves.
//
// It picks a run for the last self, and then asks whether one self fewer can meet what that run
// demands. A run that would shut a door on another self is barred before it's ever combined.
import ./board { Board, Run }
import ./demands { Demands }
import ./runs { RunLister }

pub type Outcome =
  | found(List<Run>)  // The earliest self's run is first.
  | ruled_out         // No plan has this many selves, or fewer.
  | gave_up

type OutOfEffort {}

// The working space for one self.
type Layer { lister: RunLister, rest: Demands }

// A combination is one run, or the start of one, tried together with the later selves' runs.
pub type Search { pub readonly combinations: Int = 0, limit: Int = 0 }

pub fn Search.new() -> Search { Search {} }

// It gives up rather than try more than `effort` combinations to decide.
pub fn Search.try_selves(edit self, on: Board, selves: Size, effort: Size) -> Outcome {
  var layers = List.filled(selves, Layer { lister: RunLister.new(on), rest: Demands.nothing(on) })
  @limit = @combinations + effort
  is_possible = @can_meet(on, Demands.escape(on), edit layers) catch _ { return :gave_up }
  if not is_possible { return :ruled_out }

  // The search that succeeded left each self's run in its layer.
  var runs = List<Run>()
  for layer in reverse layers {
    runs.insert(0, layer.lister.run)
    if layer.rest.are_met() { break }
  }

  :found(runs)
}

// Says whether the demands can be met with one self for each layer, or with fewer.
fn Search.can_meet(edit self, on: Board, demands: Demands, edit layers: [Layer]) -> Bool {
  if demands.are_met() { return true }
  if layers.is_empty() { return false }

  last = layers.size - 1
  @find_run(on, demands, edit layers[last], edit layers[..last])
}

fn Search.find_run(
  edit self,
  on: Board,
  demands: Demands,
  edit layer: Layer,
  edit earlier: [Layer],
) -> Bool {
  layer.lister.start(on, demands)
  while layer.lister.next(on) is some(found) {
    if @combinations == @limit { fail OutOfEffort {} }
    @combinations += 1

    match found {
      :partial(_) => layer.lister.follow(on, demands)
      :complete => {
        layer.rest.set_after(on, demands, layer.lister.run)
        if @can_meet(on, layer.rest, edit earlier) { return true }
      }
    }
  }

  false
}
