import random
import /test/fixtures/drawn { Family }
import /test/fixtures/labyrinths
import ./level_file
import ./model
import ./plain_search
import ./solver { refereed_plan }

// Returns the fewest selves that win, up to a limit, and has the referee check their plan.
fn fewest(text: Str, limit: Size, memo_words: Size = max_memo_words) -> Int? {
  map = level_file.parse(text)
  on = Board.new(map)
  var search = Search.new(on, memo_words, schedule: :search_alone)
  for selves in 1..=limit {
    match search.try_selves(on, selves, effort: 1 << 40) {
      :ruled_out => {}
      :gave_up => panic("there was effort to spare")
      :found(runs) => {
        expect refereed_plan(map, on, runs).size == selves
        return selves
      }
    }
  }

  none
}

// Levels that are worked out by hand.

test "one self can hold two switches in turn, if there's time" {
  map = "  a\nb.@A.B*"
  expect fewest("steps 5\n{map}", 4) == 2
  expect fewest("steps 4\n{map}", 4) == 3
  expect fewest("steps 3\n{map}", 4) is none
}

test "two selves can't each open the other's way" {
  expect fewest("steps 9\n   *\n   A\naB.@.Ab", 4) is none
}

test "a plan whose last self has to shut a door on an earlier one is rejected" {
  // Self 1 is in B at tick 1, on its way to a. Self 2 has to cross b just then to be out in time.
  expect fewest("steps 3\ndoor B = !b\n*\nA\nb\n@Ba", 4) is none
  expect fewest("steps 4\ndoor B = !b\n*\nA\nb\n@Ba", 4) == 2
  expect fewest("steps 3\ndoor B = !c\n*\nA\n.\n@Bac", 4) == 2
}

test "a board that's too large for rewinds is still searched" {
  map = "{"a".repeat(30)}\n  b\n..@A.B*\n"
  expect Rewinder.of(Board.new(level_file.parse("steps 40\n{map}"))) is none
  expect fewest("steps 40\n{map}", 3) == 2
}

test "it gives up when its effort runs out, and no later" {
  on = Board.new(level_file.parse("steps 9\nb.a@A.B*"))
  var search = Search.new(on)
  expect search.try_selves(on, 2, effort: 3) == :gave_up and search.combinations() == 3
  expect search.try_selves(on, 2, effort: 0) == :gave_up and search.combinations() == 3
  expect search.try_selves(on, 2, effort: 1000) is :found(_)
}

// Comparisons with the plain solver, for the number of selves.

test "it needs as many selves as the plain solver does" (seed: u32) {
  text = drawn.level_needing_help(seed, max_cells: 10, max_steps: 9)
  map = level_file.parse(text)
  expect fewest(text, 3) == [1, 2, 3].first_where(selves => model.can_win(map, selves))
}

// Generated tests try few seeds, and the pruning has rare cases.
test "it agrees with the plain solver on a fixed set of levels" {
  set_time_limit(120s)
  var tally = Map<Int, Int>()
  for seed in 0..400 {
    text = drawn.level_needing_help(seed, max_cells: 10, max_steps: 10)
    map = level_file.parse(text)
    expected = [2, 3].first_where(selves => model.can_win(map, selves))
    expect (seed, fewest(text, 3)) == (seed, expected)
    tally.increment(expected else 0)
  }

  // The set has plenty of levels of each kind.
  expect [0, 2, 3].all(kind => (tally.get(kind) else 0) >= 25)
}

test "it agrees with the plain solver on levels with several exits" {
  set_time_limit(120s)
  var with_choice = 0
  for seed in 0..1500 {
    var rng = random.new(seed)
    text = drawn.level_with_exits(edit rng, max_cells: 12, max_steps: 7, chance: 0.4)
    map = level_file.parse(text)
    expect (seed, fewest(text, 2))
      == (seed, [1, 2].first_where(selves => model.can_win(map, selves)))
    with_choice += Int(Board.new(map).features[board.exit].end_spot > 1)
  }

  expect with_choice >= 300
}

// Comparisons with the plain search, for the plan.

fn expect_plain_plan(text: Str, limit: Size) {
  map = level_file.parse(text)
  on = Board.new(map)
  var search = Search.new(on, schedule: :search_alone)
  for selves in 1..=limit {
    outcome = search.try_selves(on, selves, effort: 1 << 40)
    if plain_search.first_plan(on, selves) is some(runs) {
      expect (text, outcome) == (text, :found(runs))
      return
    }

    expect (text, outcome) == (text, :ruled_out)
  }
}

test "it finds the very plan that the plain search does, in small labyrinths" {
  set_time_limit(120s)
  for seed in 0..150 {
    var rng = random.new(seed)
    expect_plain_plan(labyrinths.labyrinth(edit rng, 3 + seed % 3, 13 + seed % 3 * 4), 6)
  }
}

test "it finds the very plan that the plain search does, in crowded levels" (seed: u32) {
  set_time_limit(120s)
  expect_plain_plan(drawn.level_needing_help(seed, max_cells: 12, max_steps: 8), 4)
}

// What's only there for speed changes no answer.

test "a memo that keeps forgetting changes no answer" (seed: u32) {
  set_time_limit(120s)  // A rare level, with almost no floor, takes millions of combinations.
  text = drawn.level_needing_help(seed, max_cells: 15, max_steps: 14)
  expect fewest(text, 4, memo_words: 0) == fewest(text, 4)
}

test "rewinds that have little room for crowds change no plan" {
  set_time_limit(120s)
  for seed in 0..40 {
    on = Board.new(level_file.parse(drawn.level(:small_warren, seed)))
    var roomy = Search.new(on, schedule: :search_alone)
    var tight = Search.new(on, crowd_limit: 2 * seed, schedule: :search_alone)
    for selves in 1..=5 {
      outcome = roomy.try_selves(on, selves, effort: 1 << 40)
      expect (seed, tight.try_selves(on, selves, effort: 1 << 40)) == (seed, outcome)
      if outcome is :found(_) { break }
    }
  }
}

test "a deduction that cuts the search short changes no later answer" {
  set_time_limit(120s)
  var deduced = 0
  for seed in 0..150 {
    text = drawn.level([Family.labyrinth, :cramped, :small_warren][seed % 3], seed)
    on = Board.new(level_file.parse(text))
    var plain = Search.new(on, schedule: :search_alone)
    var mixed = Search.new(on, schedule: :turns_after(0))
    for selves in 1..=6 {
      // The deduction gets a long turn at once, which may be in a survey.
      if (seed + selves) % 2 == 0 { turns.grant(edit mixed.combiner.turns, looks: 4_000_000) }
      var deduction = Deduction.new(selves)
      outcome = mixed.try_beside(on, edit deduction, effort: 1 << 40)
      expect outcome is not :gave_up
      expect (seed, outcome is :ruled_out)
        == (seed, plain.try_selves(on, selves, effort: 1 << 40) is :ruled_out)
      deduced += Int(deduction.can_win is not none)
    }
  }

  expect deduced >= 150
}
