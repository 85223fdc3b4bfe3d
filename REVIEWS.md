# Reviews

## 2027-01-08, at 08440ef
One bug: `solve` gives up on some tiny levels that `clock` settles at once. I saw no false ruling,
losing plan or panic.

### What I tried
- 166,000 random levels, both cramped ones and ones made of rooms, with `clock --plans` at large and
  tiny efforts, and `solve` around each length where the answer changes. A separate solver that
  tries every position, for as many selves as it could hold (typically 3 to 6), agreed with them. A
  separate referee accepted every printed plan, and the selves' timeline rows matched their moves.
- 20,000 altered copies of the samples and of test/hard/, with plans of up to 21 selves. Each was
  compared with itself turned and relettered, `solve` with `clock`, and its plans given to `check`.
- 26 switches and 27 selves, a win on tick 63, a 4-million-cell map, and maps filled with exits,
  doors or switches (at worst 1.4 s and 780 MB).
- CR LF, a byte order mark, tabs, bad UTF-8, notes beside the map, bad rules and options, the least
  and most effort, a folder as the level, a full or closed output, and the output piped back in.

### Bug: `solve` finds no plan for a 14-cell level, even in minutes

    steps 30
    door A = c b
    door B = c b
    door C = !b !c !a
    door D = b
    ########
    #@cabA.#
    ####B#C#
    #....D*#
    ########

**The right answer** is 3 selves, the minimum. `check` accepts `...RRR RR.R RRRDDRR`, and `clock`
prints `7 to 63 steps: 3 selves` in 3 ms. SPEC.md asks for a timeline with the fewest selves it can.

**What it did:** `solve` took 13 s, printed `No plan was found. The effort ran out before 3 selves
could be ruled out.` and exited with 4. With `--effort 1000000000` it said the same after 226 s.
Spare time makes the level harder for it: `--steps 16` takes 18,560 combinations, 20 takes 295,064
and 24 takes 4,718,768.

Two more, each with `steps 30` and the default effort. A `/` separates lines.

| Rules | Map | `clock`, at once | `solve` |
|-|-|-|-|
| `A = a`, `B = !b a`, `C = b`, `D = !a` | `#CADb/#B#a#/*BD@#` | 2 selves, from 3 steps | No plan, in 13 s |
| `A = !a`, `B = a`, `C = !b`, `D = b` | `*D#/#bB/#Ca/#@A` | 2 selves, from 4 steps | 3 selves, not settled |

It's rare, and what `solve` prints is true. README.md warns that a small, crowded map can use all
the effort, but it says that's likelier with `clock`, so a designer wouldn't think to try that.

### Known gaps, for the owner to decide
- **A note can change the answer without warning,** as README.md says. With `steps 20`, the map
  `#abd###/#.@ABD#/##.#.*#` needs 2 selves. Put `# bad` on the next line, and it's "Solved with 1
  self, which is the minimum", by a walk along the note. That takes an opening in the map's border.
- **The effort can run out with no switch that shuts a door,** which README.md doesn't lead one to
  expect. Take `steps 63` and an open 11 by 11 room, with `@` in the middle, `a.b.c.d.e.f` as its top
  row, `g.h` starting its third, and `ABCDEFGH*` leading right from its middle row. After 24 s,
  `solve` has 4 selves and can't rule out 3. With floor between the doors, it's settled at once.
- **A self that has to leave its switch isn't marked,** which is the open question in NOTES.md. With
  `steps 8`, `door B = !a` and the map `###@/###a/BAA./*#B.`, self 1 is `..D...U`. The last `U` is
  needed, but looks like the stray moves that the ticket complained of. `check` on the plan without
  it gives the reason.
