// selves check LEVEL MOVES...
import cli
import io
import system
import ./level { Level }
import ./level_file
import ./plan { Moves }
import ./referee
import ./report

// Works on time-loop puzzles, in which your earlier selves replay their moves beside you.
data Options { command: Command }

type Command =
  | check(level: cli.FileOrDash, moves: Selves)  // replay a plan: a word of U D L R . for each self

type Selves = List<Text> where it.size > 0

Options is cli.Cli { command as "COMMAND" }

table Status  | code: u8 {
  success     | 0
  no_win      | 1
  bad_input   | 2
  lost_output | 3
}

type Reply { status: Status, text: Text }
type BadInput { message: Text }

fn read_level(file: cli.FileOrDash) -> Level {
  bytes = io.reader_or_stdin(file.path()).read_all() catch e { fail BadInput { message: "{e}" } }
  level_file.parse(bytes.utf8_lossy()) catch mistake {
    fail BadInput { message: mistake.message() }
  }
}

fn check_plan(level: Level, words: [Text]) -> Reply {
  var selves = List<Moves>()
  for who, word in words {
    moves = plan.parse_moves(word)
      else fail BadInput { message: "self {who + 1} has a move that isn't one of U D L R ." }

    selves.push(moves)
  }

  if referee.first_fault(level, selves) is some(fault) {
    return Reply { status: :no_win, text: "{report.fault_text(level, fault)}\n" }
  }

  Reply { status: :success, text: "The plan wins with {report.selves_text(selves.size)}.\n" }
}

fn run(command: Command) -> Reply {
  match command {
    :check(file, words) => check_plan(read_level(file), words)
  }
}

fn main() -> u8 {
  options = cli.read<Options>("selves") catch e { return cli.report(e) }
  reply = run(options.command) catch e {
    return io.report(Status.bad_input.code, "selves: {system.unquoted_line(e.message)}")
  }

  io.with_stdout(add => add(reply.text)) catch e {
    return io.report(Status.lost_output.code, "selves: the output is incomplete: {e}")
  }

  reply.status.code
}
