# Reviews

## 2027-01-08, at 1953768
Three bugs, all in what's printed when the effort runs out, or in how soon it does. I saw no false
ruling, losing plan or panic. The last review's bug, below, hasn't been fixed.

### What I tried
- 210,000 levels built around a known plan, each tightened against the last plan that `solve` found,
  with minimums of up to 14 selves. It never ruled out a number that wins, and nor did a copy that
  was made to rewind far more often.
- 106,000 plans compared with those from before the last ticket (535d5fe). The first two lines were
  the same, and only the ends were cut. In the 14,000 where a self moves after its last work, I
  tried every way to stop several selves sooner at once, and none wins. Shortening 27 selves added
  12 ms.
- Levels as a designer might draw them: wide and thick doors, larger switches, many exits, samples
  stretched or with a switch added to a rule, and some thousands of random labyrinths.
- Each sample cut short at every byte, two levels in one file, links, a slow pipe, UTF-16, CR alone
  as a line ending, and odd numbers and moves.

### Bug 1: a plan is printed with 22 selves, and 13 of them can simply be deleted

    steps 48
    door A = a
    door B = b !a
    door C = c !h
    door D = d b c
    door E = e !a
    door F = f
    door G = g !b
    door H = h !b
    #############
    #...H...#..a#
    #..*H...#...#
    #...H...#..@#
    #####GGG#AAA#
    #...F...#.c.#
    #.g.F..h#..d#
    #...F...#.b.#
    #EEE#####BBB#
    #...D...Ce..#
    #..fD...C...#
    #...D...C...#
    #############

**The right answer** has at most 9 selves. Give `check` the printed moves of selves 1 to 7, 11 and
22, unchanged, and it says `The plan wins with 9 selves.` SPEC.md asks for "the fewest selves it
can", and this takes no more search. A designer is shown 13 selves that serve no purpose, several of
them exact copies, and a number that's more than twice too high.

**What it did:** at the default effort, `solve` took 30 s and printed `Solved with 22 selves. The
effort ran out before 7 selves could be ruled out.` `clock --plans` printed `26 to 63 steps: 7 to 24
selves, not settled`, and 15 of that plan's 24 selves can be deleted.

For a quick case, `solve test/hardest.txt --effort 100000` prints 15 selves in 0.1 s, and the plan
wins without selves 10, 11 and 14.

### Bug 2: `solve` misses the minimum of an ordinary labyrinth whose doors are two cells wide

    steps 60
    door A = a
    door B = b d
    door C = c a
    door D = d
    door E = e d
    door F = f
    door G = g f
    door H = h
    #############
    #...E...F...#
    #...E...F...#
    #...#g..#...#
    #DD#######GG#
    #...#.@c#...#
    #f..#...#h..#
    #...#..a#...#
    #CC##AA##HH##
    #e..#...#...#
    #...B...#*..#
    #...B.bd#...#
    #############

**The right answer** is 7 selves, the minimum. `clock` prints `35 to 63 steps: 7 selves` in 0.5 s,
and `check` accepts its plan. Wall up either half of every door, which only takes moves away, and
`solve` finds 7 and calls it the minimum within 0.1 s, in all 256 ways of doing so.

**What it did:** after 40 s, `Solved with 8 selves. The effort ran out before 7 selves could be
ruled out.`

This may be the last review's bug again, but here it isn't rare, and no switch shuts a door, so
README.md's warning doesn't cover it. Of 372 random labyrinths of 7 to 9 rooms with doors two or
three cells wide, 24 took over 4 s and 9 were left unsettled. Of 428 with narrow doors, none took
over 2 s.

### Bug 3: a 27th exit cell turns the minimum in 0.1 s into a worse plan in 20 s
Replace the top wall of test/hardest.txt with these three rows, and run `solve --steps 60`:

    *************
    *************
    #.###########

**The right answer** is 8 selves, the minimum. Every new exit is behind the old one. With one `*`
fewer at the end of the top row, `solve` says so in 0.1 s, and `check` accepts that plan here.
README.md lets an exit be drawn more than once, and warns only of "thousands" of such cells.

**What it did:** after 21 s, `Solved with 10 selves. The effort ran out before 7 selves could be
ruled out.` `clock` goes from settling every length in 0.04 s to leaving 53 to 63 steps unsettled
after 21 s.

## 2027-01-08, at 08440ef
One bug: `solve` gives up on some tiny levels that `clock` settles at once. I saw no false ruling,
losing plan or panic.

### What I tried
- 166,000 random levels, both cramped ones and ones made of rooms, with `clock --plans` at large and
  tiny efforts, and `solve` around each length where the answer changes. A separate solver that
  tries every position, for as many selves as it could hold (typically 3 to 6), agreed with them. A
  separate referee accepted every printed plan, and the selves' timeline rows matched their moves.
- 20,000 altered copies of the samples and of test/hard/, with plans of up to 21 selves. Each was
  compared with itself turned and relettered, `solve` with `clock`, and its plans given to `check`.
- 26 switches and 27 selves, a win on tick 63, a 4-million-cell map, and maps filled with exits,
  doors or switches (at worst 1.4 s and 780 MB).
- CR LF, a byte order mark, tabs, bad UTF-8, notes beside the map, bad rules and options, the least
  and most effort, a folder as the level, a full or closed output, and the output piped back in.

### Bug: `solve` finds no plan for a 14-cell level, even in minutes

    steps 30
    door A = c b
    door B = c b
    door C = !b !c !a
    door D = b
    ########
    #@cabA.#
    ####B#C#
    #....D*#
    ########

**The right answer** is 3 selves, the minimum. `check` accepts `...RRR RR.R RRRDDRR`, and `clock`
prints `7 to 63 steps: 3 selves` in 3 ms. SPEC.md asks for a timeline with the fewest selves it can.

**What it did:** `solve` took 13 s, printed `No plan was found. The effort ran out before 3 selves
could be ruled out.` and exited with 4. With `--effort 1000000000` it said the same after 226 s.
Spare time makes the level harder for it: `--steps 16` takes 18,560 combinations, 20 takes 295,064
and 24 takes 4,718,768.

Two more, each with `steps 30` and the default effort. A `/` separates lines.

| Rules | Map | `clock`, at once | `solve` |
|-|-|-|-|
| `A = a`, `B = !b a`, `C = b`, `D = !a` | `#CADb/#B#a#/*BD@#` | 2 selves, from 3 steps | No plan, in 13 s |
| `A = !a`, `B = a`, `C = !b`, `D = b` | `*D#/#bB/#Ca/#@A` | 2 selves, from 4 steps | 3 selves, not settled |

It's rare, and what `solve` prints is true. README.md warns that a small, crowded map can use all
the effort, but it says that's likelier with `clock`, so a designer wouldn't think to try that.

### Known gaps, for the owner to decide
- **A note can change the answer without warning,** as README.md says. With `steps 20`, the map
  `#abd###/#.@ABD#/##.#.*#` needs 2 selves. Put `# bad` on the next line, and it's "Solved with 1
  self, which is the minimum", by a walk along the note. That takes an opening in the map's border.
- **The effort can run out with no switch that shuts a door,** which README.md doesn't lead one to
  expect. Take `steps 63` and an open 11 by 11 room, with `@` in the middle, `a.b.c.d.e.f` as its top
  row, `g.h` starting its third, and `ABCDEFGH*` leading right from its middle row. After 24 s,
  `solve` has 4 selves and can't rule out 3. With floor between the doors, it's settled at once.
- **A self that has to leave its switch isn't marked,** which is the open question in NOTES.md. With
  `steps 8`, `door B = !a` and the map `###@/###a/BAA./*#B.`, self 1 is `..D...U`. The last `U` is
  needed, but looks like the stray moves that the ticket complained of. `check` on the plan without
  it gives the reason.
