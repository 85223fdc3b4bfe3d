import /test/fixtures/written { detour, stranded }
import ./level_file

// For each row, its lengths, the selves that are ruled out and the selves in its plan.
fn Lengths.outline(self) -> List<Text> {
  @rows().map(row => {
    answer = match row.verdict {
      :minimum(plan) => "{plan.size}"
      :best_found(plan, ruled_out) => "{ruled_out + 1} to {plan.size}"
      :impossible => "none"
      :undecided(ruled_out) => "{ruled_out + 1} or more"
    }

    "{row.first}-{row.last}: {answer}"
  })
}

fn after_searching(text: Str, searched: [Steps]) -> List<Text> {
  var lengths = Lengths.new(level_file.parse(text))
  for steps in searched { _ = lengths.narrow(steps, 100_000) }
  lengths.outline()
}

test "loops in which the exit is out of reach are settled with no search" {
  expect after_searching(detour, []) == ["1-4: none", "5-63: 1 or more"]
}

test "a plan counts in longer loops" {
  expect after_searching(detour, [5]) == ["1-4: none", "5-5: 3", "6-63: 1 to 3"]
}

test "a ruling counts in shorter loops, and so does a plan that fits them" {
  expect after_searching(detour, [12])
    == ["1-4: none", "5-6: 2 or more", "7-12: 2", "13-63: 1 to 2"]
  expect after_searching(detour, [63]) == ["1-4: none", "5-12: 1 or more", "13-63: 1"]
}

test "a plan with more selves doesn't replace one with fewer" {
  expect after_searching(detour, [63, 5]) == ["1-4: none", "5-5: 3", "6-12: 1 to 3", "13-63: 1"]
}

test "a loop that no number of selves can win settles the shorter ones" {
  expect after_searching(stranded, [])[0] != "1-14: none"
  expect after_searching(stranded, [14]) == ["1-14: none", "15-63: 1 or more"]
}
