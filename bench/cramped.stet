// Makes small random levels in which most cells are switches or doors.
import random { Rng }

// A crowded level, with up to four switches and four doors. A letter may be drawn more than once,
// and a door may have any mix of switches that open it and shut it. A switch that ends up in no
// rule is drawn as floor.
pub fn random_level(edit rng: Rng, max_cells: Int, max_steps: Int) -> Text {
  height = rng.between(1, 3)
  width = max_cells / height
  switches = "abcd"[..rng.between(1, min(4, height * width / 2 - 1))]
  doors = "ABCD"[..rng.between(1, min(4, height * width / 2 - 1))]

  var cells = concat(["@*", switches, doors])
  filler = concat([".".repeat(rng.between(1, 12)), "##", switches, doors])
  while cells.size < height * width { cells.push(filler[rng.below(filler.size)]) }

  // The map is filled a column at a time, so that doors tend to stand between the start and the
  // exit.
  placed = cells.map(symbol => (random_depth(edit rng, symbol), symbol)).sorted()
  var text = "steps {rng.between(max_steps / 2, max_steps)}\n", named = ""
  for door in doors.chars {
    rule = random_rule(edit rng, switches)
    text.add("door {door} ={rule}\n")
    named.add(rule)
  }

  for row in 0..height {
    for column in 0..width {
      symbol = placed[column * height + row].1
      is_decoy = symbol is 'a'..='z' and not named.bytes.has(symbol)
      text.push_char(if is_decoy { '.' } else { Char(symbol) })
    }

    text.add("\n")
  }

  text
}

fn random_depth(edit rng: Rng, symbol: u8) -> Int {
  match symbol {
    '@' => rng.between(20, 50)
    '*' => 100
    'a'..='z' => rng.between(0, 60)
    'A'..='Z' => rng.between(15, 99)
    else => rng.between(0, 99)
  }
}

fn random_rule(edit rng: Rng, switches: Str) -> Text {
  var rule = ""
  while rule.is_empty() {
    for switch in switches.chars {
      if rng.chance(0.4) {
        rule.add(if rng.chance(0.7) { " {switch}" } else { " !{switch}" })
      }
    }
  }

  rule
}
