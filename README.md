# Puzzles With Your Past Selves

A solver for time-loop levels. The clock resets after a few dozen steps, and your earlier selves
repeat their moves beside you, holding switches and opening doors. Give it a map, and it prints a
timeline that uses the fewest selves it can.

    stet build
    tmp/main solve levels/tripwire.txt

That level is:

    steps 8
    door B = !b

    #######
    #@.B.a#
    #.#####
    #b..A*#
    #######

And the answer is:

    Solved with 2 selves, which is the minimum.
    Tried 13 combinations of runs.

    Moves
      self 1  R.RRR
      self 2  DDRRRR

    Timeline
      tick    0    5
      self 1  ...B.aa
      self 2  ..b..A*
      door A  #####__
      door B  __#____

Moves are `U`, `D`, `L`, `R`, and `.` to wait. A self that has no moves left stays where it is. The
timeline shows what each self stands on, and when each door is open (`_`) or shut (`#`).

An earlier self stops once its work is done, which is the last tick at which it holds a door open
for a later self. It stays on its switch, unless that would shut a door on another self. Then it
keeps only the moves that take it to somewhere it can stay. No plan is printed with an earlier self
that it would win without.

Self 1 waits a tick above for a reason. `check` replays a plan of your own, with a word for each
self:

    tmp/main check levels/tripwire.txt RRRR DDRRRR
    Paradox: self 2 shuts door B on self 1 at tick 2.

`solve` tries at most 50 million combinations, or as many as `--effort N` says. If that runs out, it
prints the best plan that it found, and the smallest number of selves that it couldn't rule out.
Every command reads standard input if the level is `-`.

With `--steps N`, from 1 to 63, `solve` and `check` answer as if the level's `steps` line said N.

| Exit code | Meaning |
|-|-|
| 0 | A plan was found (by `clock`, at any length), or yours wins |
| 1 | No number of selves can solve the level (for `clock`, at any length), or your plan doesn't win |
| 2 | The level or the command line has a mistake |
| 3 | The output couldn't be written. A closed pipe gives the usual 141 |
| 4 | The effort ran out before any plan was found |

## Choosing the length of the loop

`clock` prints the fewest selves for every loop from 1 to 63 steps:

    tmp/main clock levels/labyrinth.txt
    1 to 35 steps: no number of selves
    36 steps: 7 selves (this level has 36)
    37 to 42 steps: 6 selves
    43 to 63 steps: 5 selves

With `--plans`, each row that has a plan gets one after the table, under a heading such as
`Moves for 37 steps`. It's for the row's shortest loop, and wins in all the longer ones too.

`--effort N` is for the whole command, with the same default as for `solve`. Half of it is kept for
the lengths in equal parts, so a hard one can't use up what the easy ones need. Where it ran out, a
row says `4 to 6 selves, not settled`: 4 is the smallest number that wasn't ruled out, and 6 is the
fewest that were found to win. With no plan, it says `4 or more selves, if any, not settled`.
Neither number ever goes up from one row to the next.

## Writing a level

| Write | For |
|-|-|
| `steps 24` | The length of a loop, from 1 to 63 |
| `#` or a space, and `.` | A wall, and floor |
| `@` and `*` | The one start, and an exit |
| `a` to `z` | A switch, which is held while any self stands on it |
| `A` to `Z` | A door. Unless it has a rule, `A` is open while `a` is held |
| `door B = a c !d` | A rule: `B` is open while `a` and `c` are held and `d` isn't |
| `//` | A comment, to the end of the line |

A letter or an exit may be drawn more than once. levels/ has five samples.

A switch that no door uses is a mistake, even if no self could reach it, so draw a decoy as `.`. A
door on the map uses each switch that its rule names, with or without `!`, or the switch of its own
letter if it has no rule.

Only `//` starts a comment. A line such as `# note` beside the map is read as a row, and is refused
if no door uses one of its letters. But a note that's spelled wholly from the level's own switches
and doors can't be told from a row, and stays one. In a level that uses `a`, `b` and `d`, a self can
walk along `# bad`.

## The rules
- Each loop adds one self. Every self is on the start at tick 0, and at each step they all move or
  wait at once. Selves can share a cell.
- A self can be in a door only at a tick when it's open, going by the switches at that same tick. So
  nobody can hold a door for themselves.
- Every loop has to be legal: the first self alone, then the first two, and so on. So a self can't
  count on a later one to open a door, and a later one can't shut a door on it.
- The last self has to be on an exit when the clock resets.

## How it works
A run is reduced to a 64-bit mask for each switch and door: the ticks at which it holds that switch,
or needs that door open. All the walks that have the same masks are one run (src/runs.stet). The
search picks the last self's run, and asks whether the earlier selves can meet its demands, which
are masks too (src/search.stet, src/demands.stet). It remembers the answers, so runs that leave the
same demands are searched once.

Most combinations fail for the same reason as millions of others, with only their timing changed. So
before it lists runs, and again wherever it struggles, the search tries a *rewind*: it winds the
clock back from the demands with all the selves together, and if they can't all have come from the
start, it skips every run that begins that way (src/rewind.stet, src/pacing.stet). That doesn't
change which plan it finds. A rewind's steps aren't counted as combinations, but the effort limits
them too.

Rewinds do little where a self has many ways to spend its ticks, as it does in wide doors, in a row
of doors or with no floor to wait on. So after about a tenth of a second, the search takes turns
with a *deduction*, and the first to decide answers. That makes each bit of each self's masks a
variable, and learns from each dead end which few of them were to blame (src/deduction.stet,
src/clauses.stet). Its steps are limited by the effort as well, and aren't counted as combinations.
Its plans may have more waiting in them than the search's.

`clock` searches only a few of the lengths. A plan counts in every loop that has time for its moves,
and a number that's ruled out counts in every shorter loop (src/lengths.stet). It starts from the
shortest loop that's in doubt, and leaps further ahead while the answer stays the same
(src/clock.stet).

A plan is shortened as soon as it's found. Then any self that it wins without is deleted, and it's
shortened again (src/shortening.stet). The search goes on from the number of selves that's left.
Work goes by the plan before its last cut, so a self may hold a door for a visit that was cut.

It uses one core. levels/labyrinth.txt takes about 2 ms and 1 MB. `bench/pack.sh` solves 100 levels
like it in about 0.1 s and 2 MB, and the hardest of 2,000 such levels took 0.15 s and 6 MB. `clock`
takes about 10 ms on a sample, and settled each of those 2,000 at every length within 0.1 s.

Levels of these kinds were drawn at random, and `solve` settled them all, most within half a second:

| Kind | Tried | Slowest |
|-|-|-|
| Labyrinths with doors 2 to 5 cells wide | 617 | 2 s |
| Labyrinths with 26 to 390 more cells of exit, or of one switch | 273 | 2 s |
| Tiny, crowded maps in loops of 30 to 63 steps | 7,389 | 0.1 s |
| Open rooms up to 15 by 15, with 5 to 10 doors in a row | 150 | 2 s |
| Long chains of small rooms, with 14 to 26 doors | 240 | 6 s |

These kinds can still use up the default effort, which takes from half a minute to a few minutes,
and several hundred MB. That's likelier with `clock`, which has many lengths to settle.
- **A long row of doors whose switches are scattered over a large room.** In a room of 21 by 21,
  nine doors can take ten seconds, and fourteen can be left unsettled.
- **A crowded map that has no plan, though every door on the way can be opened.** Over a hundred
  numbers of selves may have to be ruled out. Of 60,000 tiny random maps, one was left unsettled.
- **A huge map with hundreds of switch or door cells within reach,** if it takes several selves.
  That can be too large for a deduction, and each combination can take a millisecond or more, so
  lower the effort. With thousands of such cells, even an easy map can need nearly 1 GB.

Other levels that need many selves and have many ways to arrange them may do so too.

## What's proved, and what isn't
In short, the proofs run from a level's text to what's printed. The main gap is this: **that the
search is right when it rules a number of selves out is only tested,** and here the search includes
the deduction. So a printed plan is sure to win, but "the minimum" and "no number of selves" rely on
the search. The proofs also don't say that the program finishes, or that it never stops with an
error.

Proved, for every level and plan:
- A level that's accepted has no mistake, and is the level that its text describes
  (src/level_format.stet). A level with a switch that no door uses is never solved, clocked or
  checked. With `--steps`, only its length is changed.
- The referee, which replays plans, accepts one exactly when it wins by the rules above. Otherwise
  the fault that it names is real, and nothing went wrong in an earlier loop, or at an earlier tick
  of that one. `check` gives it the moves that you wrote, and prints its answer.
- In a plan that wins, no self is ever in a door while another holds a switch that shuts it, and
  whoever opens a door for a self was recorded before it.
- If the search's rulings are right, then what `solve` and `clock` conclude is true of the level
  that they read: no fewer selves than "the minimum" can win, and no plan of any size wins where
  they say "no number of selves" (src/bound.stet). For `clock`, that's at every length in the row.
- A plan that wins also wins in every loop that has time for its moves, so selves that are too few
  for one loop are too few for every shorter one (src/retiming.stet).
- `clock`'s rows hold each length from 1 to 63 once, in order. A row's plan wins at every length in
  that row.
- Before the search, a quick test asks whether the exit is out of reach even with every switch held
  as soon as a self could be on it. If the test says so, no plan wins (src/seal.stet). The printout
  doesn't say whether "no number of selves" came from this test or from the search.
- `solve` says that the effort ran out only when its count of combinations has reached it.
- Running out of effort rules nothing out. A search that's cut short gives no ruling and remembers
  nothing more. A rewind gives one only when its queue of the selves' positions hands out no more,
  and it never ran out of effort or room. Adding positions to that queue discards them, or older
  ones, only if other positions there leave every self at least as free. A deduction gives a ruling
  only when its clause solver answers that the clauses can't all be true.
- At any effort, a plan that `solve` or `clock` counts would lose if any earlier self were deleted.
  Its number of selves is either called the minimum, or printed with a smaller number that's in
  doubt.
- Each such plan has been shortened since a self was last deleted from it. That leaves the last
  self's moves as they were. An earlier self's moves are only cut at the end, and it keeps all up to
  its last work, except waits at the end. No earlier self ends with a wait, and if any one of them
  stopped sooner after its last work, the plan would lose.
- The printed rows and counts of selves are those that `solve` or `clock` concluded
  (src/printout.stet), and so is the exit code, unless the output is lost. The printed moves and
  timeline are those of the plan that was counted. `check` reads printed moves back as the same
  moves.

Checked on every run: that a printed plan wins. The referee replays each plan that the search finds
before `solve` or `clock` counts it, and if it rejected one, the program would stop with an error.
It replays the shortened plan too, which isn't counted until it wins. For `clock`, that's in the
loop that was searched, and it's proved to win throughout its row.

Only tested:
- That the search is right when it rules a number out. That covers the board, the runs, the surveys,
  the memo, and how a rewind takes a step, gets crowds back from its queue or reuses the last one's
  work. It covers a deduction's clauses too, and its clause solver.
  - A second solver in oracle/ puts the rules to a SAT solver, and shares no code with the search
    or the deduction. test/second_opinion.stet has it check the rulings for the sample levels, the
    hard and awkward ones and over 600 random ones, in loops that are only just too short. Over 150
    of those rulings are for 4 to 8 selves, and a few are for 9 to 16. test/clock_opinion.stet has
    it check `clock`'s rows for the samples and 260 random levels, each in its longest loop.
  - It also checks the surveys, and surveyed rewinds of 2 to 16 selves, including ones that keep
    running out of room.
  - On small levels, the search is compared with a plain solver that moves up to three selves at
    once, and with a search that has no rewinds. Its runs are compared with every possible walk.
  - The deduction by itself is compared with the plain solver, the second solver and the search.
- That the search finds a plan when it has the effort, and that the referee accepts it.
- That levels get settled. test/kinds.stet draws ones with wide doors, many exits, large switches,
  time to spare or doors in a row, and each has to be settled with a tenth of the default effort.
- That the quick test spots every exit that's out of reach in that way. One that it missed would be
  left to the search.
- That shortening always arrives at a plan, and that if every earlier self can stay on its switch at
  once, they all do.
- That the search tries no more combinations than `--effort` allows.
- That `clock` shares out the effort as described, and leaves a row unsettled only when it's all
  used. That neither number goes up from one row to the next, and no two neighbors read the same.
- That a level with no mistake is accepted, and what's said about one that has a mistake, such as
  which unused switch is named, and on which line.
- Reading the command line, and opening the file that it names.
