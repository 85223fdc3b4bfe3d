// What `check` prints.
import server/scenarios { CommandResult, run_command }
import /test/fixtures/written { airlock, trap }
import ./main { with_tool }

test "check accepts a plan that wins" with scenarios {
  with_tool(() => {
    won = CommandResult { stdout: "The plan wins with 2 selves.\n" }
    expect run_command("check trap RR .UUU") == won
    expect run_command("check - RR .UUU", input: trap) == won
  })
}

test "check accepts a plan with pointless moves" with scenarios {
  with_tool(() => {
    command = "check - ULDDRRU RRRRRRRDRR RRRRRRRURR RRRRRRRRRRR"
    expect run_command(command, input: airlock)
      == CommandResult { stdout: "The plan wins with 4 selves.\n" }
  })
}

test "check says why a plan doesn't win" with scenarios {
  with_tool(() => {
    for (moves, reason) in [
      ("RR UUU", "Paradox: self 2 shuts door B on self 1 at tick 1."),
      ("UUU", "Rejected: door A isn't open for self 1 at tick 2."),
      ("UUU RR.....", "Rejected: door A isn't open for self 1 at tick 2."),
      ("RR .L", "Rejected: self 2 walks into a wall at tick 2."),
      ("RR...", "Rejected: self 1 has more moves than the loop's 4 steps."),
      ("RR", "Rejected: the last self isn't on an exit when the clock resets."),
    ] {
      expect run_command("check trap {moves}")
        == CommandResult { exit_code: 1, stdout: "{reason}\n" }
    }
  })
}
