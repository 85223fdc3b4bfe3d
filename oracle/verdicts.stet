// Reads a verdict as numbers, for the tests that compare it with another solver's answer.
import /src/solver { Verdict }

pub const no_limit = Int.max_value()

// `low` is the smallest number of selves that isn't ruled out, and `high` is the fewest that are
// known to win. Either is no_limit if there's no such number.
pub data Range { low: Int, high: Int }

pub fn range_of(verdict: Verdict) -> Range {
  match verdict {
    :minimum(plan) => Range { low: plan.size, high: plan.size }
    :best_found(plan, ruled_out) => Range { low: ruled_out + 1, high: plan.size }
    :impossible => Range { low: no_limit, high: no_limit }
    :undecided(ruled_out) => Range { low: ruled_out + 1, high: no_limit }
  }
}
