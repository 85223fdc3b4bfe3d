// Finds the plan with the fewest selves that the effort allows, and says how sure that is.
import ./board { Board, Run }
import ./bound { most_selves }
import ./level { Level }
import ./plan { Moves }
import ./referee { are_too_few, is_impossible, needs_every_self, wins }
import ./seal
import ./search { Search }
import ./shortening { was_shortened }
import ./spare_selves

// ruled_out is the number of selves up to which there's no plan.
pub type Verdict =
  | minimum(List<Moves>)
  | best_found(List<Moves>, ruled_out: Size)
  | impossible
  | undecided(ruled_out: Size)

pub data Answer { verdict: Verdict, combinations: Int }

// What's known so far about the fewest selves that a level needs.
pub data Bounds {
  // There's no plan with this many selves, or with fewer.
  ruled_out: Size = 0,
  // If this many can't win, no number can.
  most: Size,
  best: List<Moves>? = none,
}

// One hard number of selves mustn't use up the effort before a larger number has found any plan, so
// each but the largest gets only a part of what's left.
const shares = 4

// A level that this many selves can't win seldom has any plan. If its tries are slow, it's quicker
// from here on to double the number than to try each one.
const many_selves = 16

// What a verdict tells its reader.
pub spec fn is_true(level: Level, verdict: Verdict) -> Bool {
  match verdict {
    :minimum(plan) => wins(level, plan) and are_too_few(level, plan.size - 1)
    :best_found(plan, ruled_out) =>
      wins(level, plan) and are_too_few(level, ruled_out) and ruled_out + 1 < plan.size
    :impossible => is_impossible(level)
    :undecided(ruled_out) => are_too_few(level, ruled_out)
  }
}

// This is the one thing about a verdict that isn't proved. test/second_opinion.stet tests it.
pub spec fn search_was_right(level: Level) -> Bool {
  every Search.try_selves(_, _, selves, _) returned outcome {
    if outcome is :ruled_out { are_too_few(level, selves) }
  }
}

// The part of the bounds that doesn't depend on the search.
pub spec fn are_backed(level: Level, bounds: Bounds) -> Bool {
  (bounds.best is not some(plan) or needs_every_self(level, plan))
    and (not are_too_few(level, bounds.most) or is_impossible(level))
}

pub spec fn follows_from(bounds: Bounds, verdict: Verdict) -> Bool {
  match verdict {
    :minimum(plan) => bounds.best == plan and bounds.ruled_out + 1 == plan.size
    :best_found(plan, ruled_out) =>
      bounds.best == plan and bounds.ruled_out == ruled_out and ruled_out + 1 < plan.size
    :impossible => bounds.best is none and bounds.ruled_out >= bounds.most
    :undecided(ruled_out) =>
      bounds.best is none and bounds.ruled_out == ruled_out and ruled_out < bounds.most
  }
}

pub fn solve(level: Level, effort: Size) -> Answer {
  claim if search_was_right(level) { is_true(level, result.verdict) }

  // It leaves a doubt only when all of the effort has been used.
  claim if result.verdict is :best_found(_, _) | :undecided(_) { result.combinations >= effort }

  // There's at most one search, and all that it learns is about this level.
  claim Search.new.calls.size <= 1
  claim before Search.new(searched, _, _) { searched == Board.new(level) }
  claim before Search.try_selves(_, searched, _, _) { searched == Board.new(level) }

  claim if result.verdict is :minimum(plan) | :best_found(plan, _) {
    needs_every_self(level, plan) and was_shortened(level, plan)
  }

  // Ruling out a number of selves rules out the smaller numbers with it.
  claim if result.verdict is :minimum(plan) and plan.size > 1 {
    Search.try_selves(selves: plan.size - 1) returned :ruled_out
  }

  claim if result.verdict is :best_found(_, count) | :undecided(count) and count > 0 {
    Search.try_selves(selves: count) returned :ruled_out
  }

  claim if result.verdict is :impossible {
    is_impossible(level) or Search.try_selves(selves: most_selves(level)) returned :ruled_out
  }

  var bounds = Bounds.new(level)
  combinations = bounds.narrow(level, effort)
  Answer { verdict: bounds.verdict(), combinations }
}

// This much is known without a search.
pub fn Bounds.new(level: Level) -> Bounds {
  claim are_backed(level, result) and result.ruled_out == 0 and result.best is none
  claim result.most == most_selves(level) or is_impossible(level)

  Bounds { most: if seal.is_sealed(level) { 0 } else { most_selves(level) } }
}

pub fn Bounds.is_settled(self) -> Bool { @ruled_out >= @most_to_try() }

fn Bounds.most_to_try(self) -> Int {
  if @best is some(plan) { plan.size - 1 } else { @most }
}

// Searches the numbers of selves that are still in doubt, and returns how many combinations it
// tried.
pub fn Bounds.narrow(edit self, level: Level, effort: Size) -> Int {
  claim if search_was_right(level) and are_too_few(level, old @ruled_out) {
    are_too_few(level, @ruled_out)
  }

  claim @ruled_out == old @ruled_out or Search.try_selves(selves: @ruled_out) returned :ruled_out
  claim @most == old @most and (old @best is not none or @ruled_out <= max(old @ruled_out, @most))
  claim @best == old @best
    or (@best is some(plan) and needs_every_self(level, plan) and was_shortened(level, plan))
  claim @is_settled() or result >= effort

  claim Search.new.calls.size <= 1
  claim before Search.new(searched, _, _) { searched == Board.new(level) }
  claim before Search.try_selves(_, searched, _, _) { searched == Board.new(level) }
  claim before referee.first_fault(judged, _) { judged == level }

  if @is_settled() { return 0 }

  on = Board.new(level)
  most = @most_to_try()
  var search = Search.new(on), best: List<Moves>? = none, selves = @ruled_out

  // Count up until there's a plan, and then down until there isn't a smaller one.
  while search.combinations() < effort {
    invariant best is not some(plan) or plan.size <= most

    left = effort - search.combinations()
    next = if selves >= many_selves and search.has_struggled() { 2 * selves } else { selves + 1 }
    selves = if best is some(plan) { plan.size - 1 } else { min(next, most) }
    if selves <= @ruled_out { break }

    share = if best is none and selves < most { left.ceil_div(shares) } else { left }
    match search.try_selves(on, selves, share) {
      :found(runs) => best = spare_selves.shorten_and_delete(level, refereed_plan(level, on, runs))
      :ruled_out => @ruled_out = selves
      :gave_up => {}
    }
  }

  if best is not none { @best = best }
  search.combinations()
}

// Turns runs into moves, and panics unless the referee accepts them.
pub fn refereed_plan(level: Level, on: Board, runs: [Run]) -> List<Moves> {
  claim wins(level, result) and result.size == runs.size

  plan = runs.map(run => on.moves_for(run) else panic("the search made a run that no walk fits"))
  if referee.first_fault(level, plan) is not none {
    panic("the referee rejected the search's plan")
  }

  plan
}

pub fn Bounds.verdict(self) -> Verdict {
  claim follows_from(self, result)

  plan = @best else return if @is_settled() { :impossible } else { :undecided(@ruled_out) }
  if plan.size <= @ruled_out {
    panic("the search ruled out a number of selves that can win")
  }

  if @is_settled() { :minimum(plan) } else { :best_found(plan, @ruled_out) }
}
