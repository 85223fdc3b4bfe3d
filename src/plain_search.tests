// The search with nothing to speed it up but a Map. It fixes which plan is the answer: each self,
// from the last one back, makes the first listed run that leaves the others a way to win.
import ./board { Board, Run }
import ./demands { Demands }
import ./runs { RunLister }

type Known = Map<(Demands, Int), List<Run>?>

// The earliest self's run is first.
pub fn first_plan(on: Board, selves: Size) -> List<Run>? {
  var known: Known = Map()
  meet(on, Demands.escape(on), selves, edit known)
}

fn meet(on: Board, demands: Demands, selves: Int, edit known: Known) -> List<Run>? {
  if demands.are_met() { return List<Run>() }
  if selves == 0 or demands.outnumber(on, selves) { return none }
  if known.get((demands, selves)) is some(answer) { return answer }

  answer = try_each_run(on, demands, selves, edit known)
  known[(demands, selves)] = answer
  answer
}

fn try_each_run(on: Board, demands: Demands, selves: Int, edit known: Known) -> List<Run>? {
  var lister = RunLister.new(on), rest = Demands.nothing(on)
  lister.start(on, demands, on.no_ticks())
  if not lister.can_reach_each(on, demands) { return none }

  while lister.next(on) is some(found) {
    rest.set_after(on, demands, lister.run)
    if found is :partial(stop) { rest.keep_missed(on, stop.feature, stop.tick) }
    earlier = meet(on, rest, selves - 1, edit known) else continue
    match found {
      :partial(_) => lister.follow(on)
      :complete => return earlier + [lister.run]
    }
  }

  none
}
