# Notes

## Open questions about the spec
None.

## Rules that must always hold
1. Every self in a printed timeline can really make its moves, both in the loop that records them
   and when all the selves play together.
2. A plan that shuts a door on an earlier self is rejected.
3. A printed timeline gets the last self to an exit before the clock resets.
4. A number of selves is called the minimum only after all smaller numbers are ruled out. Running
   out of effort rules nothing out.
5. Merging or skipping runs never loses a solution: what's ruled out really can't be done.
6. A mistake in a level is reported, and never solved as if it were some other level.
7. A level with a switch that no door uses is never solved, clocked or checked.
8. Every row that `clock` prints is true of every length in it: no fewer selves than it says can
   win, and a row that says "no number of selves" has no plan at all.
9. Every plan that a row counts, printed or not, wins at every length in that row.
10. No earlier self in a printed plan ends with pointless moves after its last work. They're
    pointless if the plan still wins without them.
11. Each self's printed moves are the start of those that the search found for it.
12. No earlier self can be deleted from a printed plan, with the others' moves unchanged, and leave
    it winning. That's so at any effort.
13. A printed plan has as many selves as is said of it, and that number is called the minimum if
    every smaller one is ruled out.

## Other rules that a user would notice
- A door whose switch isn't on the map, or a rule for a door that isn't, is a mistake.
- A switch that no door uses is reported only if the level has no other mistake. The message names
  the first one, from the top row down and then from left to right, and its line in the file.
- A rule can't name a switch twice, and a door can't have two rules.
- Whatever isn't drawn is a wall, so a map needs no border and its rows may differ in length.
- A blank line, `steps` or a rule ends the map, and any more rows after that are a mistake.
- A self can walk over an exit. Only where the last self ends counts.
- `check` reports the first thing that goes wrong, in the earliest loop where anything does. So an
  earlier loop's fault comes ahead of a later self's extra moves.
- A self is at work when it holds a switch that opens a door while a later self is in that door.
  That goes by the plan as it was found, even if the later self's visit to the door is then cut.
  Once a self has been deleted, it goes by the plan that's left.
- Every plan that `solve` or `clock` prints is shortened. An earlier self keeps its moves up to its
  last work, less any waits at the end. The last self keeps all.
- A self that has to leave its switch stops at the first place where it can stay, which may be a
  door that stays open. Nothing in the printout marks it.
- Where several selves could each be deleted, the latest goes first.
- `clock`'s table is the same with or without `--plans`.
- The timeline shows the shortened plan's last loop, and stops at the last tick on which any self
  moves.
- The same level and effort always give the same answer. Among plans with the fewest selves, the one
  that's printed isn't always the quickest.
- The count of combinations is the search's alone, so a level that a deduction settles can take
  seconds and show a small count.
- `clock` treats the level's own length like any other, so that length changes only which row is
  marked.
- `clock` leaves a length unsettled only when all of the effort has been used. It shares the effort
  among the lengths, so `solve --steps N` may settle one that `clock` doesn't with the same effort.
- The plan that `clock --plans` prints for a length needn't be the one that `solve` prints for it.
- With `--steps`, a level's own `steps` line is still read, and a mistake in it is still reported.
