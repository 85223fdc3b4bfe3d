// Makes a turn of at least this many looks due at once.
pub fn grant(edit turns: Turns, looks: Size) { turns.owed = max(turns.owed, 0) + looks }

// Has each turn take this many times its looks, and returns their total.
fn deduced(schedule: Schedule, combinations: Int, limit: Int, overrun: Int = 1) -> Int {
  var turns = Turns.new(schedule), total = 0
  turns.set_limit(limit)
  for _ in 0..combinations {
    turns.count_combination()
    looks = overrun * (turns.due() else continue)
    turns.record(looks)
    total += looks
  }

  total
}

test "the deduction gets no turn in a short search, and then as long as the search" {
  :turns_after(head_start) = usual_schedule else panic("there are usually turns")
  short = head_start / beats_per_combination
  expect deduced(usual_schedule, short, limit: 1 << 40) == 0

  overrun = each(1, 5)
  fair = 100_000 * beats_per_combination * looks_per_beat
  expect (deduced(usual_schedule, short + 100_000, 1 << 40, overrun) - fair).abs()
    <= overrun * least_turn
}

test "the deduction stops at the limit" {
  expect 0 < deduced(usual_schedule, 1_000_000, limit: 30_000) <= max_looks_per_combination * 30_000
}

test "a search that's alone gives no turns" {
  expect deduced(:search_alone, 1_000_000, limit: 1 << 40) == 0
}
