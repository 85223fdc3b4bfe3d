# Notes

## Open questions about the spec
SPEC.md is a short brief, so these were decided here.
- **What can shut a door?** If switches only opened doors, no later self could cause a paradox. So a
  door can also name switches that shut it.
- **May a self count on a later one?** No. "Remain legal" is read as: legal in the loop that recorded
  the moves, and in every loop after it.
- **Do selves block each other?** No. They affect each other only through switches, which is what
  lets a run be reduced to masks.
- **Does a switch stay down?** No. Its lasting effect is that it's held again in each later loop.
- **How long is "a few dozen steps"?** Up to 63, so that a loop's ticks fit in a 64-bit mask.
- **Is a switch that no door uses a mistake?** No, it's just floor. But then a line such as `# note`,
  right above or below the map, is taken as a row, and a self may walk along it. Refusing such
  switches would catch that, and would also refuse decoys.

## Rules that must always hold
1. Every self in a printed timeline can really make its moves, both in the loop that records them
   and when all the selves play together.
2. A plan that shuts a door on an earlier self is rejected.
3. A printed timeline gets the last self to an exit before the clock resets.
4. A number of selves is called the minimum only after all smaller numbers are ruled out. Running
   out of effort rules nothing out.
5. Merging or skipping runs never loses a solution: what's ruled out really can't be done.
6. A mistake in a level is reported, and never solved as if it were some other level.

## Other rules that a user would notice
- A door whose switch isn't on the map, or a rule for a door that isn't, is a mistake.
- A rule can't name a switch twice, and a door can't have two rules.
- Whatever isn't drawn is a wall, so a map needs no border and its rows may differ in length.
- A blank line, `steps` or a rule ends the map, and any more rows after that are a mistake.
- A self can walk over an exit. Only where the last self ends counts.
- `check` reports the first thing that goes wrong, in the earliest loop where anything does.
- The timeline shows the last loop, and stops at the last tick on which any self moves.
- The same level and effort always give the same answer. Among plans with the fewest selves, the one
  that's printed isn't always the quickest.
