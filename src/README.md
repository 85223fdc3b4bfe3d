# How the solver works

Each file begins with a comment on its own job. This page says how they fit together.

## From a level to an answer
| Job | Files |
|-|-|
| Read the command and the level | main, level_file, level, plan |
| Judge a plan by the rules | referee |
| Choose which numbers of selves to try | solver, with seal, bound and reach for what's known without a search |
| Choose which lengths of loop to try | clock, lengths |
| Reduce a level and its runs to masks | grid, board, ticks, runs, demands |
| Decide one number of selves | search, combiner, survey, memo |
| Skip hopeless runs by a rewind | rewind, rooms, crowd, crowds, pacing |
| Decide it by deduction instead | deduction, clauses, agenda, turns |
| Cut a plan's pointless moves and selves | shortening, spare_selves |
| Put the answer into words | report |

A run is reduced to a 64-bit mask for each switch and door: the ticks at which it holds that switch,
or needs that door open. All the walks that have the same masks are one run. The search picks the
last self's run, and asks whether the earlier selves can meet its *demands*, which are masks too.

Most combinations fail for the same reason as millions of others, with only their timing changed. So
before it lists runs, and again wherever it struggles, the search tries a *rewind*. That winds the
clock back from the demands with all the selves together, and if they can't all have come from the
start, the search skips every run that begins that way.

Rewinds do little where a self has many ways to spend its ticks, as it does in wide doors, in a row
of doors or with no floor to wait on. So after about a tenth of a second, the search takes turns
with a *deduction*, and the first to decide answers. That makes each bit of each self's masks a
variable, and learns from each dead end which few of them were to blame.

Nothing goes by the real clock. The search counts *combinations*, a rewind counts *beats*, and a
deduction counts *looks*. The effort limits all three, but only combinations are shown to the user.

A plan is shortened as soon as it's found. Then any self that it wins without is deleted, and it's
shortened again. The search goes on from the number of selves that's left.

`clock` searches only a few of the lengths. A plan counts in every loop that has time for its moves,
and a number that's ruled out counts in every shorter loop (retiming.stet).

## What has to stay independent
These check the real code, so they mustn't be merged with it, however alike they look.
- level_format.stet and printout.stet say what a level's text means and what's printed, for claims.
- model.tests is the plain solver, which moves all the selves at once with no masks.
- plain_search.tests is the search without its surveys, rewinds or deduction.
- oracle/ is the second solver, which puts the rules to a SAT solver of its own.

The levels that tests use are in test/fixtures/, which has its own README.md. The checks in slow/
are run by hand.

## Speed
It uses one core. levels/labyrinth.txt takes about 2 ms and 1 MB. `bench/pack.sh` solves 100 levels
like it in about 0.1 s and 2 MB, and the hardest of 2,000 such levels took 0.15 s and 6 MB. `clock`
takes about 10 ms on a sample, and settled each of those 2,000 at every length within 0.1 s.

Levels of these kinds were drawn at random, and `solve` settled them all, most within half a second:

| Kind | Tried | Slowest |
|-|-|-|
| Labyrinths with doors 2 to 5 cells wide | 617 | 2 s |
| Labyrinths with 26 to 390 more cells of exit, or of one switch | 273 | 2 s |
| Tiny, crowded maps in loops of 30 to 63 steps | 7,389 | 0.1 s |
| Open rooms up to 15 by 15, with 5 to 10 doors in a row | 150 | 2 s |
| Long chains of small rooms, with 14 to 26 doors | 240 | 6 s |
