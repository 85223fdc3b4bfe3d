// Finds the fewest selves for every length of loop, sharing one effort among them all.
//
// Plans are easiest to find in a tight loop, so the work starts from the shortest one that's in
// doubt. But one ruling in a long loop can settle all the loops before it, so it also leaps ahead,
// twice as far each time that a leap settles all that it passed.
import ./board { Board }
import ./lengths {
  Lengths, Row, cover, is_true_throughout, searches_were_right, needs_every_self_throughout,
}
import ./level { Level, Steps, is_same_map, max_steps, with_steps }
import ./plan { Moves }
import ./referee
import ./search { Search }
import ./shortening { was_shortened }

pub data Chart { rows: List<Row>, combinations: Int }

// A search gets one of this many parts of the effort that isn't kept for other lengths. A leap gets
// less, since a shorter loop may yet give its answer for far less work.
const shortest_shares = 2
const leap_shares = 8

pub fn chart(take level: Level, effort: Size) -> Chart {
  claim cover(result.rows, max_steps)
  claim every row in result.rows { needs_every_self_throughout(old level, row) }
  claim every row in result.rows {
    if row.verdict is :minimum(plan) | :best_found(plan, _) { was_shortened(old level, plan) }
  }

  claim if searches_were_right(old level) {
    every row in result.rows { is_true_throughout(old level, row) }
  }

  // Each search, and the referee, is given this level with only its length changed.
  claim before Search.try_selves(_, searched, _, _) {
    searched == Board.new(with_steps(old level, searched.steps))
  }

  claim before referee.first_fault(judged, _) { is_same_map(judged, old level) }

  var lengths = Lengths.new(level), combinations = 0
  while combinations < effort and not unsettled(lengths).is_empty() {
    invariant is_same_map(lengths.level, old level)
    invariant every plan: List<Moves> { not lengths.has(plan) or was_shortened(old level, plan) }
    invariant if searches_were_right(old level) { lengths.is_right() }

    combinations += sweep(edit lengths, effort - combinations)
  }

  Chart { rows: lengths.rows(), combinations }
}

fn unsettled(lengths: Lengths) -> List<Steps> {
  List
    .filled_by(max_steps, index => Steps(index + 1))
    .filter(steps => not lengths.is_settled(steps))
}

// Searches each length that's still in doubt once, and returns how many combinations that took.
// Half of the effort is kept for them in equal parts, so that a hard one can't starve an easy one.
fn sweep(edit lengths: Lengths, effort: Size) -> Int {
  claim is_same_map(lengths.level, old lengths.level) and lengths.adds_only_shortened(old lengths)
  claim if searches_were_right(lengths.level) and (old lengths).is_right() { lengths.is_right() }

  var waiting = unsettled(lengths), left: Int = effort, stride = 1
  kept_for_each = effort / (2 * waiting.size)
  while left > 0 and waiting.first() is some(shortest) {
    invariant is_same_map(lengths.level, old lengths.level)
      and lengths.adds_only_shortened(old lengths)
    invariant if searches_were_right(lengths.level) and (old lengths).is_right() {
      lengths.is_right()
    }

    spare = left - kept_for_each * waiting.size
    shares = if waiting.size == 1 { 1 } else if stride == 1 { shortest_shares } else { leap_shares }
    steps = waiting.remove(min(stride, waiting.size) - 1)
    left -= lengths.narrow(steps, kept_for_each + spare.ceil_div(shares))

    waiting.retain(other => not lengths.is_settled(other))
    stride = if lengths.is_settled(shortest) { 2 * stride } else { 1 }
  }

  effort - left
}
