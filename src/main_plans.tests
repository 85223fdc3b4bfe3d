// Gives `check` the plans that `solve` and `clock` print.
import server/scenarios { run_command }
import /test/fixtures/drawn
import /test/fixtures/written { detour, hardest, labyrinth }
import ./main { with_tool }

// Runs a command, and splits its printout at the blank lines.
fn sections_from(command: Str, text: Str) -> List<Text> {
  run_command(command, input: text).stdout.split_text("\n\n").map(section => "{section}")
}

// Takes the part of a printout that lists the moves, with its heading.
fn words_in(listing: Str) -> List<Text> {
  listing.lines()[1..].map(line => "{line.cut_last(' ').1 else panic("no word in {line}")}")
}

fn numbers_in(line: Str) -> List<Int> { line.words().filter_map(word => word.to_int()) }

// These two take a row of clock's table, and return one number or the two ends of a range.
fn lengths_in(row: Str) -> List<Int> { numbers_in(row.cut(':').0) }

fn selves_in(row: Str) -> List<Int> {
  numbers_in(row.cut('(').0.cut(':').1 else panic("no answer in {row}"))
}

fn exit_code_of_check(text: Str, words: [Text], options: Str = "") -> Int {
  run_command("check - {words.join(" ")} {options}", input: text).exit_code
}

// `check` has to accept the plan, and to reject it once any earlier self is deleted.
fn expect_every_self_needed(text: Str, words: [Text], options: Str = "") {
  expect exit_code_of_check(text, words, options) == 0
  for who in 0..words.size - 1 {
    expect (who, exit_code_of_check(text, words[..who] + words[who + 1..], options)) == (who, 1)
  }
}

test "the moves that solve prints are a plan that check accepts" (seed: u32) with scenarios {
  text = drawn.level_needing_help(seed, max_cells: 10, max_steps: 8)
  with_tool(() => {
    solved = run_command("solve - --effort 5000", input: text)
    if solved.exit_code is 1 | 4 { return }

    listing = solved.stdout.split_text("\n\n").get(1) else panic("no moves in {solved.stdout}")
    expect exit_code_of_check(text, words_in(listing)) == 0
  })
}

test "check accepts each row's plan at both ends of that row" with scenarios {
  text = each(detour, labyrinth)
  command = "clock - --effort {each(100, 2000, 100_000)}"
  with_tool(() => {
    sections = sections_from("{command} --plans", text)
    expect sections[0].lines() == run_command(command, input: text).stdout.lines()

    rows = sections[0].lines()
      .filter(row => not row.contains("no number") and not row.contains("if any"))
    expect sections.size == 1 + rows.size
    for index, row in rows {
      listing = sections[index + 1]
      (ends, words) = (lengths_in(row), words_in(listing))
      expect listing.lines()[0] == "Moves for {ends[0]} steps"
        and selves_in(row).max() == words.size
      for steps in ends {
        expect exit_code_of_check(text, words, "--steps {steps}") == 0
      }
    }
  })
}

test "a plan that isn't known to be the minimum has no self that it wins without" with scenarios {
  with_tool(() => {
    sections = sections_from("solve - --effort 100000", hardest)
    words = words_in(sections[1])
    expect sections[0].starts_with("Solved with {words.size} selves")
    expect_every_self_needed(hardest, words)
  })
}

test "at any effort, a printed plan needs all of its selves, and is counted right" with scenarios {
  set_time_limit(120s)
  with_tool(() => {
    var unsettled = 0
    for seed in 0..120 {
      text = drawn.level(:wide_labyrinth, seed)
      effort = [1000, 3000][seed % 2]
      solved = sections_from("solve - --effort {effort}", text)
      if solved.get(1) is some(listing) {
        words = words_in(listing)
        counts = numbers_in(solved[0].lines()[0])
        expect counts[0] == words.size and counts[1..].all(in_doubt => in_doubt < words.size)
        expect_every_self_needed(text, words)
        unsettled += Int(counts.size > 1)
      }

      sections = sections_from("clock - --plans --effort {3 * effort}", text)
      for listing in sections[1..] {
        words = words_in(listing)
        steps = numbers_in(listing.lines()[0])[0]
        row = sections[0].lines().first_where(row => row.starts_with("{steps} "))
          else panic("no row")
        counts = selves_in(row)
        expect counts.last() == words.size and (counts.size == 1 or counts[0] < words.size)
        expect_every_self_needed(text, words, "--steps {steps}")
        unsettled += Int(counts.size > 1)
      }
    }

    expect unsettled >= 15
  })
}
