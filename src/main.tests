// These tests run the real main on a simulated machine.
import server/scenarios { CommandResult, run_command }

const trap = "steps 4\ndoor B = !b\n *\n A\n b\n @Ba\n"

fn with_tool(scene: fn()) {
  scenarios.run(main, autostart: false, files: [("trap", trap)], scene)
}

test "check accepts a plan that wins" with scenarios {
  with_tool(() => {
    won = CommandResult { stdout: "The plan wins with 2 selves.\n" }
    expect run_command("check trap RR .UUU") == won
    expect run_command("check - RR .UUU", input: trap) == won
  })
}

test "check says why a plan doesn't win" with scenarios {
  with_tool(() => {
    for (moves, reason) in [
      ("RR UUU", "Paradox: self 2 shuts door B on self 1 at tick 1."),
      ("UUU", "Rejected: door A isn't open for self 1 at tick 2."),
      ("RR .L", "Rejected: self 2 walks into a wall at tick 2."),
      ("RR...", "Rejected: self 1 has more moves than the loop's 4 steps."),
      ("RR", "Rejected: the last self isn't on an exit when the clock resets."),
    ] {
      expect run_command("check trap {moves}")
        == CommandResult { exit_code: 1, stdout: "{reason}\n" }
    }
  })
}

fn refusal(message: Str) -> CommandResult {
  CommandResult { exit_code: 2, stderr: "selves: {message}\n" }
}

test "bad input is refused" with scenarios {
  with_tool(() => {
    expect run_command("check x R") == refusal("\"x\": no such file or folder")
    expect run_command("check trap R X") == refusal("self 2 has a move that isn't one of U D L R .")
    expect run_command("check - R", input: "steps 1\n@@")
      == refusal("line 2: the map already has a start")
    expect run_command("check trap").exit_code == 2
  })
}
