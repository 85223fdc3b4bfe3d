// Looks for a combination of runs that wins with at most some number of selves.
//
// It keeps a layer for each self, and surveys each one as it's added (survey.stet). Then it
// combines the layers' runs (combiner.stet). If that goes on for long, it takes turns with a
// deduction (turns.stet), and the first to decide answers.
part combiner, survey

import ./board { Board, Run }
import ./crowd
import ./deduction { Deduction }
import ./demands { Demands, key_size }
import ./memo { Memo, SelfCount }
import ./pacing { Gauge, Pacer }
import ./rewind { Finding, Help, Rewinder, max_crowds }
import ./runs { RunLister }
import ./ticks { Tick, Ticks }
import ./turns { Schedule, Turns, usual_schedule }

pub type Outcome =
  | found(List<Run>)  // The earliest self's run is first.
  | ruled_out         // No plan has this many selves, or fewer.
  | gave_up

// 512 MB.
const max_memo_words = 1 << 26

// What a search learns carries over to its next try, so each try has to be on the same board.
pub type Search { layers: List<Layer>, combiner: Combiner }

pub fn Search.new(
  on: Board,
  memo_words: Size = max_memo_words,
  crowd_limit: Size = max_crowds,
  schedule: Schedule = usual_schedule,
) -> Search {
  combiner = Combiner {
    memo: Memo.new(memo_words),
    rewinder: Rewinder.of(on, crowd_limit),
    pacer: Pacer.new(),
    turns: Turns.new(schedule, on.spots.size, on.link_count()),
    has_traps: on.spots.any(spot => not spot.can_step_to_safety),
  }

  Search { layers: [], combiner }
}

pub fn Search.combinations(self) -> Int { @combiner.combinations }

// Says whether it has used up its head start on the deduction.
pub fn Search.has_struggled(self) -> Bool { @combiner.turns.have_begun() }

// It gives up rather than try more than `effort` combinations to decide.
pub fn Search.try_selves(edit self, on: Board, selves: Size, effort: Size) -> Outcome {
  claim if result is :ruled_out {
    (last Combiner.decide(_, _, asked, layers, _, _, _) returned :unmet
        and asked == Demands.escape(on)
        and layers.size == selves)
      or any Search.try_beside(_, _, deduction, _) returned _ {
        deduction.selves == selves and deduction.can_win == false
      }
  }

  claim if result is :found(runs) { runs.size <= selves }

  var deduction = Deduction.new(selves)
  @try_beside(on, edit deduction, effort)
}

// Tries the deduction's number of selves, and gives it its turns.
fn Search.try_beside(edit self, on: Board, edit deduction: Deduction, effort: Size) -> Outcome {
  selves = deduction.selves
  start = @combinations()
  limit = start + effort
  @combiner.pacer.set_limit(limit)
  @combiner.turns.set_limit(limit)

  budget = Budget.new(start, effort)
  while @layers.size < selves { @add_layer(on, edit deduction, budget) }

  escape = Demands.escape(on)
  match @combiner.decide(on, escape, edit @layers[..selves], edit deduction, :runs, limit) {
    :met => :found(chosen_runs(@layers[..selves]))
    :unmet => :ruled_out
    :halted(:deduced) => if deduction.can_win == false {
      :ruled_out
    } else {
      :found(deduction.runs(on))
    }
    :halted(:out_of_effort) => :gave_up
  }
}

fn chosen_runs(layers: [Layer]) -> List<Run> {
  first = layers.find_last_where(layer => layer.rest.are_met()) else panic("a demand is left over")
  layers[first..].map(layer => layer.lister.run)
}
