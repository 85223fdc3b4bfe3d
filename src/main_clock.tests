// What `clock` prints.
import server/scenarios { run_command }
import /test/fixtures/written { airlock, detour, labyrinth }
import ./main { printed, refusal, with_tool }

test "clock prints the fewest selves for each length of loop" with scenarios {
  with_tool(() => {
    scenarios.write_file("labyrinth", labyrinth)
    expect run_command("clock labyrinth") == printed([
      "1 to 35 steps: no number of selves",
      "36 steps: 7 selves (this level has 36)",
      "37 to 42 steps: 6 selves",
      "43 to 63 steps: 5 selves",
    ])

    expect run_command("clock -", input: detour) == printed([
      "1 to 4 steps: no number of selves",
      "5 to 6 steps: 3 selves",
      "7 to 12 steps: 2 selves (this level has 9)",
      "13 to 63 steps: 1 self",
    ])
  })
}

test "clock succeeds if any length has a plan, even if the level's own has none" with scenarios {
  with_tool(() => {
    expect run_command("clock -", input: "steps 5\n\n#@{".".repeat(62)}*#\n")
      == printed(["1 to 62 steps: no number of selves (this level has 5)", "63 steps: 1 self"])
  })
}

test "clock tells an impossible level from one that it couldn't decide" with scenarios {
  with_tool(() => {
    expect run_command("clock - {each("", "--plans")}", input: "steps 20\n\n#@.Aa*#\n")
      == printed(["1 to 63 steps: no number of selves (this level has 20)"], exit_code: 1)

    undecided = run_command("clock trap --effort 1")
    expect undecided.exit_code == 4
    expect undecided.stdout.starts_with("1 to 3 steps: no number of selves\n")
    expect undecided.stdout.contains(" 63 steps: 1 or more selves, if any, not settled")
  })
}

test "clock says what it knows of each length when the effort runs out" with scenarios {
  with_tool(() => {
    expect run_command("clock - --effort 20 --plans", input: detour) == printed(
      [
        "1 to 4 steps: no number of selves",
        "5 to 6 steps: 3 or more selves, if any, not settled",
        "7 to 9 steps: 2 or more selves, if any, not settled (this level has 9)",
        "10 to 63 steps: 1 or more selves, if any, not settled",
      ],
      exit_code: 4,
    )
  })
}

test "clock refuses what solve does, and --steps too" with scenarios {
  with_tool(() => {
    expect run_command("clock x") == refusal("\"x\": no such file or folder")
    expect run_command("clock -", input: "@*")
      == refusal("the level needs a line such as: steps 20")
    for options in ["--steps 5", "--effort 0", "--effort {(1 << 56) + 1}"] {
      result = run_command("clock trap {options}")
      expect result.exit_code == 2 and result.stdout == ""
    }

    expect run_command("clock trap --effort {1 << 56}").exit_code == 0
  })
}

test "--plans prints a plan for each row's shortest loop" with scenarios {
  with_tool(() => {
    expect run_command("clock - --plans", input: "steps 1\n\n#@.*#\n") == printed([
      "1 step: no number of selves (this level has 1)",
      "2 to 63 steps: 1 self",
      "",
      "Moves for 2 steps",
      "  self 1  RR",
    ])

    expect run_command("clock - --plans", input: "steps 9\n@*") == printed([
      "1 to 63 steps: 1 self (this level has 9)",
      "",
      "Moves for 1 step",
      "  self 1  R",
    ])
  })
}

test "--plans prints shortened plans, whatever the level's own length" with scenarios {
  own = each(24, 1)
  text = airlock.replace("steps 24", "steps {own}")
  (short, long) = if own == 1 { (" (this level has 1)", "") } else { ("", " (this level has 24)") }
  with_tool(() => {
    expect run_command("clock - --plans", input: text) == printed([
      "1 to 10 steps: no number of selves{short}",
      "11 to 63 steps: 4 selves{long}",
      "",
      "Moves for 11 steps",
      "  self 1  ULDDRR",
      "  self 2  RRRRRRRDRR",
      "  self 3  RRRRRRRURR",
      "  self 4  RRRRRRRRRRR",
    ])
  })
}
