# Notes

## Rules that must always hold
1. A printed plan wins. Every self can make its moves, both in the loop that records it and when all
   the selves play together, and the last self is on an exit when the clock resets. A plan that
   shuts a door on an earlier self is rejected.
2. A printed plan has as many selves as is said of it. That number is called the minimum exactly
   when every smaller one has been ruled out.
3. What's ruled out really can't be done. Merging or skipping runs never loses a solution, and
   running out of effort rules nothing out.
4. A mistake in a level, such as a switch that no door uses, is reported. That level is never
   solved, clocked or checked as if it were some other one.
5. Every row that `clock` prints is true of every length in it. No fewer selves than it says can
   win, a row that says "no number of selves" has no plan at all, and a plan that it counts, printed
   or not, wins at each of those lengths.
6. Each self's printed moves are the start of those that were found for it, and no earlier self ends
   with moves after its last work that the plan would win without.
7. At any effort, no earlier self can be deleted from a printed plan, with the others' moves
   unchanged, and leave it winning.

## Other rules that a user would notice
src/README.md says what a rewind and a deduction are.

Levels:
- A door whose switch isn't on the map, or a rule for a door that isn't, is a mistake.
- A rule can't name a switch twice, and a door can't have two rules.
- A switch that no door uses is reported only if the level has no other mistake. The message names
  the first one, from the top row down and then from left to right, and its line in the file.
- A level needs a correct `steps` line of its own, even with `--steps`.

Plans:
- `check` reports the first thing that goes wrong, in the earliest loop where anything does. So an
  earlier loop's fault comes ahead of a later self's extra moves.
- In a plan from `solve` or `clock`, an earlier self keeps its moves up to its last work, less any
  waits at the end. The last self keeps all.
- A self is at work when it holds a switch that opens a door while a later self is in that door.
  That goes by the plan as it was found, even if the later self's visit to the door is then cut.
  Once a self has been deleted, it goes by the plan that's left.
- A self that has to leave its switch stops at the first place where it can stay, which may be a
  door that stays open. Nothing in the printout marks it.
- Where several selves could each be deleted, the latest goes first.
- The timeline shows the plan's last loop, and stops at the last tick on which any self moves.
- Among plans with the fewest selves, the one that's printed isn't always the quickest. One from a
  deduction may have more waiting in it than one from the search.

Effort:
- The same level and effort always give the same answer.
- The count of combinations is the search's alone, so a level that a deduction settles can take
  seconds and show a small count. The effort limits rewinds and deductions too.
- `clock` leaves a length unsettled only when all of the effort has been used. It keeps half of the
  effort for the lengths in equal parts, so that a hard one can't use up what the easy ones need.
- `clock` treats the level's own length like any other, so that length changes only which row is
  marked.
- The plan that `clock --plans` prints for a length needn't be the one that `solve` prints for it.
