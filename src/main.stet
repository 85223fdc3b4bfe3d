// selves solve LEVEL [--effort N] [--steps N]
// selves check LEVEL MOVES... [--steps N]
// selves clock LEVEL [--effort N] [--plans]
import cli
import io
import system
import ./clock
import ./lengths { Row }
import ./level { Level, Steps, with_steps }
import ./level_file
import ./level_format { uses_every_switch }
import ./plan { Moves, spelling }
import ./printout
import ./referee { is_at_fault, needs_every_self, wins }
import ./report
import ./solver

// A level with a switch that no door uses is never solved, clocked or checked.
claim before solver.solve(level, _) { uses_every_switch(level) }
claim before clock.chart(level, _) { uses_every_switch(level) }
claim before referee.first_fault(level, _) { uses_every_switch(level) }

// No plan is printed with an earlier self that it would win without.
claim before report.answer_text(level, answer) {
  if answer.verdict is :minimum(plan) | :best_found(plan, _) { needs_every_self(level, plan) }
}

// Works on time-loop puzzles, in which your earlier selves replay their moves beside you.
data Options { command: Command }

type Command =
  | solve(level: cli.FileOrDash, Solve)  // find a plan with the fewest selves
  // replay a plan: a word of U D L R . for each self
  | check(level: cli.FileOrDash, moves: MoveWords, Check)
  | clock(level: cli.FileOrDash, ClockOptions)  // show the fewest selves for each length of loop

data Solve {
  effort: Effort = default_effort,  // the most combinations of runs to try
  steps: Steps?,                    // the length of the loop, in place of the level's own
}

data Check {
  steps: Steps?,  // the length of the loop, in place of the level's own
}

data ClockOptions {
  effort: Effort = default_effort,  // the most combinations of runs to try, over all the lengths
  plans: Bool,                      // print a plan for each row that has one
}

const default_effort = 50_000_000

type Effort = Int where 1 <= it <= 1 << 56
type MoveWords = List<Text> where it.size > 0

Options is cli.Cli { command as "COMMAND" }
Solve is cli.Cli { effort as "--effort N", steps as "--steps N" }
Check is cli.Cli { steps as "--steps N" }
ClockOptions is cli.Cli { effort as "--effort N" }

table Status  | code: u8 {
  success     | 0
  no_win      | 1
  bad_input   | 2
  lost_output | 3
  undecided   | 4
}

type Reply { status: Status, text: Text }
type BadInput { message: Text }

fn read_level(file: cli.FileOrDash) -> Level {
  claim if succeeds {
    any io.Reader.read_all returned bytes { result == level_file.parse(bytes.utf8_lossy()) }
  }

  bytes = io.reader_or_stdin(file.path()).read_all() catch e { fail BadInput { message: "{e}" } }
  level_file.parse(bytes.utf8_lossy()) catch mistake {
    fail BadInput { message: mistake.message() }
  }
}

fn retimed(take level: Level, steps: Steps?) -> Level {
  claim result == if steps is some(given) { with_steps(level, given) } else { level }

  Level { ..level, steps: steps else level.steps }
}

// The exit codes in README.md.
spec fn code_for(verdict: solver.Verdict) -> Int {
  if verdict is :impossible { 1 } else if verdict is :undecided(_) { 4 } else { 0 }
}

fn solve_level(level: Level, effort: Effort) -> Reply {
  claim any solver.solve(solved, limit) returned answer {
    solved == level
      and limit == effort
      and result.text == printout.answer(level, answer)
      and result.status.code == code_for(answer.verdict)
  }

  answer = solver.solve(level, effort)
  status: Status = match answer.verdict {
    :minimum(_) | :best_found(_, _) => :success
    :impossible => :no_win
    :undecided(_) => :undecided
  }

  Reply { status, text: report.answer_text(level, answer) }
}

spec fn code_for_table(rows: [Row]) -> Int {
  if any row in rows { code_for(row.verdict) == 0 } { return 0 }
  if every row in rows { code_for(row.verdict) == 1 } { 1 } else { 4 }
}

fn clock_level(level: Level, options: ClockOptions) -> Reply {
  claim any clock.chart(charted, limit) returned chart {
    charted == level
      and limit == options.effort
      and result.text
        == printout.length_table(chart.rows, level.steps)
          + if options.plans { printout.plans(chart.rows) } else { "".bytes }
      and result.status.code == code_for_table(chart.rows)
  }

  rows = clock.chart(level, options.effort).rows
  status: Status = if rows.any(row => row.verdict is :minimum(_) | :best_found(_, _)) {
    :success
  } else if rows.all(row => row.verdict is :impossible) {
    :no_win
  } else {
    :undecided
  }

  plans = if options.plans { report.plans_text(rows) } else { "" }
  Reply { status, text: report.table_text(rows, level.steps) + plans }
}

fn read_plan(words: [Text]) -> List<Moves> {
  claim if succeeds {
    result.size == words.size and every who, word in words { spelling(result[who]) == word.bytes }
  }

  claim succeeds == every word in words { plan.parse_moves(word) is not none }

  var selves = List<Moves>()
  for who, word in words {
    moves = plan.parse_moves(word)
      else fail BadInput { message: "self {who + 1} has a move that isn't one of U D L R ." }

    selves.push(moves)
  }

  selves
}

fn check_plan(level: Level, selves: [Moves]) -> Reply {
  claim result.status.code == if wins(level, selves) { 0 } else { 1 }
  claim if wins(level, selves) {
    result.text == "The plan wins with " + printout.selves(selves.size) + ".\n"
  } else {
    any fault: referee.Fault {
      is_at_fault(level, selves, fault) and result.text == printout.rejection(level, fault) + "\n"
    }
  }

  if referee.first_fault(level, selves) is some(fault) {
    return Reply { status: :no_win, text: "{report.fault_text(level, fault)}\n" }
  }

  Reply { status: :success, text: "The plan wins with {report.selves_text(selves.size)}.\n" }
}

fn run(command: Command) -> Reply {
  claim if succeeds {
    any read_level(from) returned level {
      match command {
        :solve(file, options) =>
          from == file and result == solve_level(retimed(level, options.steps), options.effort)
        :check(file, words, options) =>
          from == file and result == check_plan(retimed(level, options.steps), read_plan(words))
        :clock(file, options) => from == file and result == clock_level(level, options)
      }
    }
  }

  match command {
    :solve(file, options) => solve_level(retimed(read_level(file), options.steps), options.effort)
    :check(file, words, options) =>
      check_plan(retimed(read_level(file), options.steps), read_plan(words))
    :clock(file, options) => clock_level(read_level(file), options)
  }
}

fn main() -> u8 {
  claim before run(command) {
    any cli.read<Options>(_, _, _, _, _) returned options { command == options.command }
  }

  // It prints the reply and nothing else, or its exit code says that the output was lost.
  claim every run(_) returned reply {
    result == 3 or (io.printed() == reply.text.bytes and result == reply.status.code)
  }

  claim if result == 3 {
    after run(_) returned _ { io.with_stdout failed _ }
  }

  claim if run failed _ { result == 2 and io.printed() == "".bytes }

  options = cli.read<Options>("selves") catch e { return cli.report(e) }
  reply = run(options.command) catch e {
    return io.report(Status.bad_input.code, "selves: {system.unquoted_line(e.message)}")
  }

  io.with_stdout(add => add(reply.text)) catch e {
    return io.report(Status.lost_output.code, "selves: the output is incomplete: {e}")
  }

  reply.status.code
}
