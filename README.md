# Puzzles With Your Past Selves

A solver for time-loop levels. The clock resets after a few dozen steps, and your earlier selves
repeat their moves beside you, holding switches and opening doors. Give it a map, and it prints a
timeline that uses the fewest selves it can.

    stet build
    tmp/main solve levels/tripwire.txt

That level is:

    steps 8
    door B = !b

    #######
    #@.B.a#
    #.#####
    #b..A*#
    #######

And the answer is:

    Solved with 2 selves, which is the minimum.
    Tried 36 combinations of runs.

    Moves
      self 1  R.RRR
      self 2  DDRRRR

    Timeline
      tick    0    5
      self 1  ...B.aa
      self 2  ..b..A*
      door A  #####__
      door B  __#____

Moves are `U`, `D`, `L`, `R`, and `.` to wait. A self that has no moves left stays where it is. The
timeline shows what each self stands on, and when each door is open (`_`) or shut (`#`).

Self 1 waits a tick there for a reason. `check` replays a plan of your own, with a word for each self:

    tmp/main check levels/tripwire.txt RRRR DDRRRR
    Paradox: self 2 shuts door B on self 1 at tick 2.

`solve` tries at most 50 million combinations, or as many as `--effort N` says. If that runs out, it
prints the best plan that it found, and the smallest number of selves that it couldn't rule out.
Either command reads standard input if the level is `-`.

| Exit code | Meaning |
|-|-|
| 0 | A plan was found, or yours wins |
| 1 | No number of selves can solve the level, or your plan doesn't win |
| 2 | The level or the command line has a mistake |
| 3 | The output couldn't be written |
| 4 | The effort ran out before any plan was found |

## Writing a level

| Write | For |
|-|-|
| `steps 24` | The length of a loop, from 1 to 63 |
| `#` or a space, and `.` | A wall, and floor |
| `@` and `*` | The one start, and an exit |
| `a` to `z` | A switch, which is held while any self stands on it |
| `A` to `Z` | A door. Unless it has a rule, `A` is open while `a` is held |
| `door B = a c !d` | A rule: `B` is open while `a` and `c` are held and `d` isn't |
| `//` | A comment, to the end of the line |

A letter or an exit may be drawn more than once. levels/ has five samples.

## The rules
- Each loop adds one self. Every self is on the start at tick 0, and at each step they all move or
  wait at once. Selves can share a cell.
- A self can be in a door only at a tick when it's open, going by the switches at that same tick. So
  nobody can hold a door for themselves.
- Every loop has to be legal: the first self alone, then the first two, and so on. So a self can't
  count on a later one to open a door, and a later one can't shut a door on it.
- The last self has to be on an exit when the clock resets.

## How it works
A run is reduced to a 64-bit mask for each switch and door: the ticks at which it holds that switch,
or needs that door open. All the walks that have the same masks are one run (src/runs.stet). The
search picks the last self's run, and asks whether the earlier selves can meet its demands, which
are masks too (src/search.stet, src/demands.stet). It remembers the answers, so runs that leave the
same demands are searched once.

On one core it tries two to four million combinations a second, so the default effort takes up to
about 25 seconds, and its table of answers takes up to 800 MB. levels/labyrinth.txt needs 3.5 million
and about a second. It's meant for small maps: with thousands of switch and door cells within reach,
each combination takes a millisecond or more, so lower the effort.

## What's proved, and what isn't
Proved, for every level and plan:
- The referee accepts a plan exactly when it wins by the rules above. `check` uses that referee.
- In a plan that wins, no self is ever in a door while another holds a switch that shuts it, and
  whoever opens a door for a self was recorded before it.
- A number of selves above 1 is called the minimum only if the search for any plan with fewer
  answered "ruled out", and not "gave up".

Checked on every run:
- The referee replays each plan before `solve` prints it. If it didn't win, the program would stop
  with an error.

Only tested:
- That the search is right when it rules a number out. It's compared on random small levels with a
  plain solver that moves up to three selves at once, and its runs are compared with every possible
  walk.
- That a level is impossible. That also rests on an argument, in src/solver.stet, for the most
  selves that a level could need.
- Reading levels and moves, printing plans, and the reason that `check` gives for a rejection.
