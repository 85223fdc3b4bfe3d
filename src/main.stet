// selves solve LEVEL [--effort N]
// selves check LEVEL MOVES...
import cli
import io
import system
import ./level { Level }
import ./level_file
import ./plan { Moves }
import ./referee
import ./report
import ./solver

// Works on time-loop puzzles, in which your earlier selves replay their moves beside you.
data Options { command: Command }

type Command =
  | solve(level: cli.FileOrDash, Solve)          // find a plan with the fewest selves
  | check(level: cli.FileOrDash, moves: Selves)  // replay a plan: a word of U D L R . for each self

data Solve {
  effort: Effort = 50_000_000,  // the most combinations of runs to try
}

type Effort = Int where 1 <= it <= 1 << 56
type Selves = List<Text> where it.size > 0

Options is cli.Cli { command as "COMMAND" }
Solve is cli.Cli { effort as "--effort N" }

table Status  | code: u8 {
  success     | 0
  no_win      | 1
  bad_input   | 2
  lost_output | 3
  undecided   | 4
}

type Reply { status: Status, text: Text }
type BadInput { message: Text }

fn read_level(file: cli.FileOrDash) -> Level {
  bytes = io.reader_or_stdin(file.path()).read_all() catch e { fail BadInput { message: "{e}" } }
  level_file.parse(bytes.utf8_lossy()) catch mistake {
    fail BadInput { message: mistake.message() }
  }
}

fn solve_level(level: Level, effort: Effort) -> Reply {
  answer = solver.solve(level, effort)
  status: Status = match answer.verdict {
    :minimum(_) | :best_found(_, _) => :success
    :impossible => :no_win
    :undecided(_) => :undecided
  }

  Reply { status, text: report.answer_text(level, answer) }
}

fn check_plan(level: Level, words: [Text]) -> Reply {
  var selves = List<Moves>()
  for who, word in words {
    moves = plan.parse_moves(word)
      else fail BadInput { message: "self {who + 1} has a move that isn't one of U D L R ." }

    selves.push(moves)
  }

  if referee.first_fault(level, selves) is some(fault) {
    return Reply { status: :no_win, text: "{report.fault_text(level, fault)}\n" }
  }

  Reply { status: :success, text: "The plan wins with {report.selves_text(selves.size)}.\n" }
}

fn run(command: Command) -> Reply {
  match command {
    :solve(file, options) => solve_level(read_level(file), options.effort)
    :check(file, words) => check_plan(read_level(file), words)
  }
}

fn main() -> u8 {
  options = cli.read<Options>("selves") catch e { return cli.report(e) }
  reply = run(options.command) catch e {
    return io.report(Status.bad_input.code, "selves: {system.unquoted_line(e.message)}")
  }

  io.with_stdout(add => add(reply.text)) catch e {
    return io.report(Status.lost_output.code, "selves: the output is incomplete: {e}")
  }

  reply.status.code
}
