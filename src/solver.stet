// Finds the plan with the fewest selves that the effort allows, and says how sure that is.
import ./board { Board, Run }
import ./level { Level }
import ./plan { Moves }
import ./referee { wins }
import ./search { Search }

// ruled_out is the number of selves up to which there's no plan.
pub type Verdict =
  | minimum(List<Moves>)
  | best_found(List<Moves>, ruled_out: Size)
  | impossible
  | undecided(ruled_out: Size)

pub data Answer { verdict: Verdict, combinations: Int }

// One hard number of selves mustn't use up the effort before a larger number has found any plan, so
// each gets only a part of what's left.
const shares = 4

pub fn solve(level: Level, effort: Size) -> Answer {
  claim if result.verdict is :minimum(plan) { wins(level, plan) }
  claim if result.verdict is :best_found(plan, _) { wins(level, plan) }

  // Ruling out a number of selves rules out the smaller numbers with it.
  claim if result.verdict is :minimum(plan) and plan.size > 1 {
    Search.try_selves(selves: plan.size - 1) returned :ruled_out
  }

  claim if result.verdict is :best_found(_, count) | :undecided(count) and count > 0 {
    Search.try_selves(selves: count) returned :ruled_out
  }

  claim if result.verdict is :impossible {
    any Search.try_selves(_, searched, count, _) returned :ruled_out {
      count == most_selves(searched)
    }
  }

  on = Board.new(level)
  most = most_selves(on)
  var search = Search.new(on), ruled_out: Size = 0, best: List<Run>? = none, selves: Size = 0

  // Count up until there's a plan, and then down until there isn't a smaller one.
  while search.combinations() < effort {
    left = effort - search.combinations()
    selves = if best is some(runs) { runs.size - 1 } else { selves + 1 }
    if selves <= ruled_out or selves > most { break }

    match search.try_selves(on, selves, if best is none { left.ceil_div(shares) } else { left }) {
      :found(runs) => best = runs
      :ruled_out => ruled_out = selves
      :gave_up => {}
    }
  }

  combinations = search.combinations()
  runs = best else return Answer {
    verdict: if ruled_out == most { :impossible } else { :undecided(ruled_out) },
    combinations,
  }

  plan = runs.map(run => on.moves_for(run) else panic("the search made a run that no walk fits"))
  if referee.first_fault(level, plan) is not none {
    panic("the referee rejected the search's plan")
  }

  if plan.size <= ruled_out {
    panic("the search ruled out a number of selves that can win")
  }

  verdict: Verdict = if plan.size == ruled_out + 1 {
    :minimum(plan)
  } else {
    :best_found(plan, ruled_out)
  }

  Answer { verdict, combinations }
}

// If there's any plan, there's one with no more selves than this. A helper can be dropped unless
// it's the first to hold some switch at some tick, and nobody holds one at tick 0.
fn most_selves(on: Board) -> Size { (on.first_door - 1) * on.steps + 1 }
