// Makes small levels for tests.
import random { Rng }

// A crowded level, with up to four switches and four doors. A letter may be drawn more than once,
// and a door may have any mix of switches that open it and shut it.
pub fn random_level(edit rng: Rng, max_cells: Int, max_steps: Int) -> Text {
  height = rng.between(1, 3)
  width = max_cells / height
  switches = "abcd"[..rng.between(1, min(4, height * width / 2 - 1))]
  doors = "ABCD"[..rng.between(1, min(4, height * width / 2 - 1))]

  var cells = concat(["@*", switches, doors])
  filler = concat([".".repeat(rng.between(1, 12)), "##", switches, doors])
  while cells.size < height * width { cells.push(filler[rng.below(filler.size)]) }
  rng.shuffle(edit cells)

  var text = "steps {rng.between(max_steps / 2, max_steps)}\n"
  for door in doors.chars { text.add("door {door} ={random_rule(edit rng, switches)}\n") }
  for row in cells.chunks(width) { text.add("{row.utf8_lossy()}\n") }
  text
}

fn random_rule(edit rng: Rng, switches: Str) -> Text {
  var rule = ""
  while rule.is_empty() {
    for switch in switches.chars {
      if rng.chance(0.4) {
        rule.add(if rng.chance(0.7) { " {switch}" } else { " !{switch}" })
      }
    }
  }

  rule
}
