# Puzzles With Your Past Selves

This is a command-line tool for people who design time-loop puzzles. In such a puzzle, the clock
resets after a few dozen steps, and your earlier selves repeat their moves beside you, holding
switches and opening doors.

You draw a level in a text file. `solve` finds a plan that wins with the fewest selves it can,
`check` replays a plan of your own, and `clock` helps you to choose the length of the loop.

## The rules of the game
- Each loop adds one self. Every self is on the start at tick 0, and at each step they all move one
  cell or wait, at the same time. Selves can share a cell.
- A switch is held while any self stands on it. A switch can open a door, or shut one.
- A self can be in a door only at a tick when it's open, going by the switches at that same tick. So
  nobody can hold a door for themselves.
- Every loop has to be legal: the first self alone, then the first two, and so on. So a self can't
  count on a later one to open a door. If a later self shuts a door on it, that's a paradox, and the
  plan is rejected.
- To win, the last self has to be on an exit when the clock resets. Walking over one isn't enough.

## Writing a level
A level has a `steps` line, any rules for its doors, and one map. This is levels/tripwire.txt, one
of the five samples in that folder:

    steps 8
    door B = !b

    #######
    #@.B.a#
    #.#####
    #b..A*#
    #######

| Write | For |
|-|-|
| `steps 8` | The length of a loop, from 1 to 63 |
| `#` or a space, and `.` | A wall, and floor |
| `@` and `*` | The one start, and an exit |
| `a` to `z` | A switch |
| `A` to `Z` | A door. Unless it has a rule, `A` is open while `a` is held |
| `door B = a c !d` | A rule: `B` is open while `a` and `c` are held and `d` isn't |
| `//` | A comment, to the end of the line |

A letter or an exit may be drawn more than once. Whatever isn't drawn is a wall, so a map needs no
border, and its rows may differ in length. A blank line, `steps` or a rule ends the map, and any
more rows after that are a mistake.

A switch that no door uses is a mistake too, even if no self could reach it, so draw a decoy as `.`.
A door on the map uses each switch that its rule names, with or without `!`, or the switch of its
own letter if it has no rule.

**Only `//` starts a comment.** A line such as `# note` beside the map is read as a row, and is
refused if no door uses one of its letters. But a note that's spelled wholly from the level's own
switches and doors can't be told from a row, and stays one. In a level that uses `a`, `b` and `d`, a
self can walk along `# bad`.

## Solving it
Build the program, and give it the level:

    stet build
    tmp/main solve levels/tripwire.txt

It prints this:

    Solved with 2 selves, which is the minimum.
    Tried 13 combinations of runs.

    Moves
      self 1  R.RRR
      self 2  DDRRRR

    Timeline
      tick    0    5
      self 1  ...B.aa
      self 2  ..b..A*
      door A  #####__
      door B  __#____

The moves are `U`, `D`, `L` and `R`, and `.` is a wait. A self that has no moves left stays where it
is. The timeline shows what each self stands on, and when each door is open (`_`) or shut (`#`).

An earlier self stops after its last *work*, which is holding a door open for a later self. It stays
on its switch, unless that would shut a door on another self. A plan never has an earlier self that
it would win without.

A *run* is what one self does in a loop. `solve` tries at most 50 million combinations of runs, or
as many as `--effort N` says. If that effort runs out, it prints the best plan that it found, and
the smallest number of selves that it couldn't rule out.

## Checking a plan of your own
`check` takes a word of moves for each self, with the earliest first. It says that the plan wins, or
what goes wrong first. This shows why self 1 has to wait for a tick in the plan above:

    tmp/main check levels/tripwire.txt RRRR DDRRRR
    Paradox: self 2 shuts door B on self 1 at tick 2.

With `--steps N`, `solve` and `check` answer as if the level's `steps` line said N.

## Choosing the length of the loop
`clock` prints the fewest selves for every loop from 1 to 63 steps:

    tmp/main clock levels/labyrinth.txt
    1 to 35 steps: no number of selves
    36 steps: 7 selves (this level has 36)
    37 to 42 steps: 6 selves
    43 to 63 steps: 5 selves

With `--plans`, the same table is followed by a plan for each row that has one. That plan is for the
row's shortest loop, and wins in all the longer ones too.

`clock` takes `--effort N` with the same default as `solve`, but shares it among all the lengths. So
`solve --steps N` may settle a length that `clock` doesn't. Where the effort ran out, a row says
`4 to 6 selves, not settled`, which means that 6 can win and fewer than 4 can't. If no plan was
found, it says `4 or more selves, if any, not settled`. Neither number ever goes up from one row to
the next.

## Input and exit codes
Every command reads the level from standard input if its name is `-`.

| Exit code | Meaning |
|-|-|
| 0 | A plan was found (by `clock`, at any length), or yours wins |
| 1 | No number of selves can solve the level (for `clock`, at any length), or your plan doesn't win |
| 2 | The level or the command line has a mistake |
| 3 | The output couldn't be written. A closed pipe gives the usual 141 |
| 4 | The effort ran out before any plan was found |

## Levels that can use up the effort
Most levels are settled within a second. Using up the default effort takes from half a minute to a
few minutes, and several hundred MB. That's likelier with `clock`, and with these kinds of level:
- **A long row of doors whose switches are scattered over a large room.** In a room of 21 by 21,
  nine doors can take ten seconds, and fourteen can be left unsettled.
- **A crowded map that has no plan, though every door on the way can be opened.** Over a hundred
  numbers of selves may have to be ruled out. Of 60,000 tiny random maps, one was left unsettled.
- **A huge map with hundreds of switch or door cells within reach,** if it takes several selves.
  Each combination can take a millisecond or more, so lower the effort. With thousands of such
  cells, even an easy map can need nearly 1 GB.

Other levels that need many selves and have many ways to arrange them may do so too.

## What's proved, and what's only tested
A printed plan is sure to win, and `check` is sure to judge your plan by the rules. But **"the
minimum" and "no number of selves" rely on the search being right when it rules a number of selves
out, and that is only tested.** Nor is it proved that the program always finishes, or that it never
stops with an error.

These things are proved, for every level and plan:
- A level that's accepted has no mistake, and is the level that its text describes. `--steps`
  changes only its length.
- `check` accepts a plan exactly when it wins. Otherwise the fault that it names is real, and
  nothing went wrong in an earlier loop, or at an earlier tick of that one.
- In a plan that wins, no self is ever in a door while another holds a switch that shuts it, and
  whoever opens a door for a self was recorded before it.
- If the search is right about the numbers that it rules out, then no fewer selves than "the
  minimum" can win, and no plan of any size wins where the answer is "no number of selves". For
  `clock`, that holds at every length in the row.
- Running out of effort is never taken for ruling a number out. `solve` says that the effort ran out
  only when its count of combinations has reached it.
- `clock`'s rows hold each length from 1 to 63 once, in order, and a row's plan wins at every length
  in that row.
- At any effort, a plan from `solve` or `clock` would lose if any earlier self were deleted. Its
  number of selves is either called the minimum, or printed with a smaller number that's in doubt.
- Stopping the earlier selves cuts only the ends of their moves, and none of their work. None of
  them ends with a wait, and the plan would lose if any one stopped sooner after its last work.
- The printed numbers, moves and timeline are those of the answer that was found, and so is the exit
  code, unless the output is lost. `check` reads printed moves back as the same moves.

That a printed plan wins is checked on every run. Each plan is replayed as `check` would replay it
before it's counted, and if it lost, the program would stop with an error.

These things are only tested:
- The search is right when it rules a number out. A second solver, which shares no code with it,
  checks its answers for the samples and over 600 random levels, in loops that are only just too
  short. Over 150 of those answers are for 4 to 8 selves, and a few are for 9 to 16. It also checks
  `clock`'s rows for 260 random levels. On small levels, a third solver tries every move of up to
  three selves.
- The search finds a winning plan when it has the effort, and tries no more combinations than
  `--effort` allows.
- Random levels with wide doors, many exits, large switches, time to spare or doors in a row are
  settled with a tenth of the default effort.
- Stopping the earlier selves always arrives at a plan, and if they can all stay on their switches,
  they do.
- `clock` leaves a row unsettled only when all of the effort is used, and a hard length doesn't
  starve an easy one. Its numbers never go up, and no two neighboring rows read the same.
- A level with no mistake is accepted, and the message for one with a mistake is right.
- The command line is read correctly, and the file that it names is the one that's opened.

## Changing the program
src/README.md explains how the solver works and where each part is. NOTES.md lists the rules that a
change has to keep.
