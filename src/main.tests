// These tests run the real main on a simulated machine. This file has the helpers, and what the
// commands have in common. The rest are in main_solve.tests, main_check.tests and main_clock.tests,
// and main_plans.tests has `check` judge what the other two commands print.
import server/scenarios { CommandResult, run_command }
import /test/fixtures/written { detour, trap }

// The machine has one level file, which is called trap.
pub fn with_tool(scene: fn()) {
  scenarios.run(main, autostart: false, files: [("trap", trap)], scene)
}

pub fn printed(lines: [Str], exit_code: Int = 0) -> CommandResult {
  CommandResult { exit_code, stdout: lines.join("\n") + "\n" }
}

// The count changes whenever the search is tuned.
pub fn without_count(output: Str) -> Text {
  output.lines().filter(line => not line.starts_with("Tried ")).join("\n")
}

pub fn refusal(message: Str) -> CommandResult {
  CommandResult { exit_code: 2, stderr: "selves: {message}\n" }
}

test "bad input is refused" with scenarios {
  with_tool(() => {
    expect run_command("check x R") == refusal("\"x\": no such file or folder")
    expect run_command("check trap R X") == refusal("self 2 has a move that isn't one of U D L R .")
    expect run_command("check - R", input: "steps 1\n@@")
      == refusal("line 2: the map already has a start")
    expect run_command("solve -", input: "steps 5\n\n#@.\n\n#.*\n")
      == refusal("line 5: the map has already ended, so this would be a second one")
    expect run_command("check trap").exit_code == 2
    expect run_command("solve trap --effort 0").exit_code == 2
  })
}

fn unused_switch(line: Int, switch: Char) -> CommandResult {
  advice = "(a comment starts with //, and a decoy is drawn as .)"
  refusal("line {line}: no door uses switch {switch} {advice}")
}

test "a level with a switch that no door uses isn't solved, clocked or checked" with scenarios {
  with_tool(() => {
    for (text, line, switch) in [
      ("steps 12\n\n# warmup\n#a.@.A.*#\n#########\n", 3, 'w'),
      ("// the first level\nsteps 12\n\n#a.@.A.*#\n// its title\n# tutorial\n", 6, 't'),
      ("steps 9\ndoor A = b\n\n#@ba.A*#\n", 4, 'a'),
      ("steps 9\n\n#@.*#z#\n#b#z###\n", 3, 'z'),
    ] {
      expect run_command("solve -", input: text) == unused_switch(line, switch)
      expect run_command("clock -", input: text) == unused_switch(line, switch)
      expect run_command("check - DRRRUR", input: text) == unused_switch(line, switch)
    }
  })
}

test "a title in a comment isn't part of the map" with scenarios {
  with_tool(() => {
    result = run_command("solve -", input: "steps 12\n\n// warmup\n#a.@.A.*#\n#########\n")
    expect result.exit_code == 0 and without_count(result.stdout) == """
      Solved with 2 selves, which is the minimum.

      Moves
        self 1  LL
        self 2  RRRR

      Timeline
        tick    0
        self 1  ..aaa
        self 2  ..A.*
        door A  ##___
      """
  })
}

test "a door uses a switch that only shuts it" with scenarios {
  with_tool(() => {
    expect run_command("check - RRRR", input: "steps 6\ndoor A = !b\n\n#@b.A*#\n")
      == CommandResult { stdout: "The plan wins with 1 self.\n" }
  })
}

test "a note that's spelled from the level's own switches is a row" with scenarios {
  with_tool(() => {
    expect run_command("check - URRDR", input: "steps 12\ndoor A = a b d\n\n# bad\n#d@A.*#\n")
      == CommandResult { stdout: "The plan wins with 1 self.\n" }
  })
}

test "--steps sets the length of the loop" with scenarios {
  with_tool(() => {
    expect run_command("solve - --steps 5", input: detour) == CommandResult {
      stdout: """
        Solved with 3 selves, which is the minimum.
        Tried 12 combinations of runs.

        Moves
          self 1  DR
          self 2  UL
          self 3  RRRRR

        Timeline
          tick    0    5
          self 1  ..bbbb
          self 2  ..aaaa
          self 3  ..A.B*
          door A  ##____
          door B  ##____

        """,
    }

    expect run_command("check - LDDDRRRRRRUUU --steps 13", input: detour)
      == CommandResult { stdout: "The plan wins with 1 self.\n" }
  })
}

test "--steps gives the same answer as editing the level" with scenarios {
  with_tool(() => {
    for steps in [1, 4, 5, 7, 12, 13, 63] {
      edited = detour.replace("steps 9", "steps {steps}")
      for command in ["solve -", "solve - --effort 3", "check - LDDDRRRRRRUUU"] {
        expect run_command("{command} --steps {steps}", input: detour)
          == run_command(command, input: edited)
      }
    }
  })
}

test "--steps has to be from 1 to 63, and doesn't excuse the level's own line" with scenarios {
  with_tool(() => {
    for command in ["solve -", "check - R"] {
      for steps in ["0", "64", "-1", "x"] {
        result = run_command("{command} --steps {steps}", input: detour)
        expect result.exit_code == 2 and result.stdout == "" and result.stderr.contains("--steps")
      }

      expect run_command("{command} --steps 5", input: "@*")
        == refusal("the level needs a line such as: steps 20")
      expect run_command("{command} --steps 5", input: "steps 64\n@*")
        == refusal("line 1: write steps and a number from 1 to 63")
    }
  })
}
