import random { Rng }

fn mistake_in(text: Str) -> Text {
  _ = parse(text) catch mistake { return mistake.message() }
  "none"
}

test "a level has a clock, a map and rules for its doors" {
  parsed = parse("// Two doors\nsteps 12\ndoor B = a !c  // an airlock\n\n #a\n@cAB*\n")
  expect parsed.steps == 12 and parsed.start == Point { row: 1, column: 0 }
  expect parsed.rows[0] == [:wall, :wall, :switch(0)]
  expect parsed.rows[1] == [:floor, :switch(2), :door(0), :door(1), :exit]
  expect parsed.doors[0] == Door { opened_by: [0], shut_by: [] }
  expect parsed.doors[1] == Door { opened_by: [0], shut_by: [2] }
}

test "whatever isn't drawn is a wall" {
  parsed = parse("steps 1\n@*\n.")
  for (row, column) in [(-1, 0), (0, -1), (0, 2), (1, 1), (2, 0)] {
    expect parsed.tile(Point { row, column }) == :wall
  }
}

test "line endings, a byte-order mark and comments don't change the level" {
  expect parse("\u{feff}@.\r\n// between rows\r\n.* // beside one\r\nsteps 63\r\n")
    == parse("steps 63\n@.\n.*")
}

test "a bad clock is refused" {
  line = each("steps", "steps 0", "steps 64", "steps -1", "steps x", "steps 1 2")
  expect mistake_in("{line}\n@*") == "line 1: write steps and a number from 1 to 63"
}

test "a bad rule is refused" {
  line =
    each("door", "door A =", "door a = a", "door A a", "door A = B", "door A = !!a", "door AB = a")
  expect mistake_in("steps 5\n{line}\n@aA*")
    == "line 2: write a door's rule like this: door B = a c !d"
}

test "each other mistake is explained" {
  expect mistake_in("") == "the level needs a line such as: steps 20"
  expect mistake_in("steps 5\nsteps 5") == "line 2: the steps were already given"
  expect mistake_in("door A = a\ndoor A = b") == "line 2: door A already has a rule"
  expect mistake_in("door A = a !a") == "line 1: the rule names switch a twice"
  expect mistake_in("@.é") == "line 1: column 3 isn't one of # . @ * a-z A-Z or a space"
  expect mistake_in("@.\n\n.*")
    == "line 3: the map has already ended, so this would be a second one"
  expect mistake_in("@.\n.@") == "line 2: the map already has a start"
  expect mistake_in("steps 5\n.*") == "the map needs a start, drawn as @"
  expect mistake_in("steps 5\n@.") == "the map needs an exit, drawn as *"
  expect mistake_in("steps 5\ndoor B = a\n@a*") == "door B has a rule but isn't on the map"
  expect mistake_in("steps 5\n@A*") == "door A depends on switch a, which isn't on the map"
  expect mistake_in("steps 5\ndoor A = !b\n@A*")
    == "door A depends on switch b, which isn't on the map"
}

test "any other mistake comes before a switch that no door uses" {
  expect mistake_in("steps 9\n\n#@b.A*#\n") == "door A depends on switch a, which isn't on the map"
  expect mistake_in("steps 5\ndoor B = a\n@z*") == "door B has a rule but isn't on the map"
  expect mistake_in("steps 5\n@z") == "the map needs an exit, drawn as *"
  expect mistake_in("steps 5\nz*") == "the map needs a start, drawn as @"
  expect mistake_in("@z*") == "the level needs a line such as: steps 20"
  expect mistake_in("steps 5\n@z*\nsteps 5") == "line 3: the steps were already given"
}

test "a damaged level is read or refused, without a panic" (position: u8, new_byte: u8?) {
  var text = copy "steps 12 // clock\ndoor B = a !c\n\n #a\n@cAB*\n".bytes
  index = Int(position) % text.size
  if new_byte is some(byte) { text[index] = byte } else { text.truncate(index) }
  parsed = parse(text.utf8_lossy()) catch _ { return }
  expect parsed.tile(parsed.start) == :floor
}

// It has every tile somewhere, so any rule is allowed, and some door uses each switch.
fn any_level(edit rng: Rng) -> Level {
  var tiles: List<Tile> = [:floor, :exit, :wall, :wall]
  for letter in 0..letter_count { tiles.extend([:switch(letter), :door(letter)]) }
  rng.shuffle(edit tiles)

  // A row that ended in a space would lose it, so each ends in floor.
  rows = tiles.chunks(rng.between(1, 12)).map(row => row + [Tile.floor])
  row = rng.below(rows.size)
  var doors = [Door { opened_by: [], shut_by: [] }; letter_count]
  for letter, edit door in doors {
    switches = rng.sample(List.filled_by(letter_count, switch => Letter(switch)), rng.below(27))
    split = rng.between(0, switches.size)
    door = Door { opened_by: switches[..split], shut_by: switches[split..] }
    if switches.size < 5 { door = Door { opened_by: [letter], shut_by: [] } }
  }

  for switch in 0..letter_count {
    is_used = doors.any(door => door.opened_by.has(switch) or door.shut_by.has(switch))
    if not is_used { doors[switch].opened_by.push(switch) }
  }

  start = Point { row, column: rows[row].size - 1 }
  Level { steps: rng.between(1, 63), start, rows, doors }
}

// Writes the lines in any order that's allowed, with any spacing, comments and line endings.
fn written(edit rng: Rng, map: Level) -> Text {
  gap = [" ", "\t", "  "][rng.below(3)]
  var others: List<Text> = ["steps{gap}{map.steps}", "", "// steps 1"]
  for letter, door in map.doors {
    if door == Door { opened_by: [letter], shut_by: [] } and rng.chance(0.5) { continue }
    terms = door.opened_by.map(switch => "{switch_name(switch)}")
      + door.shut_by.map(switch => "!{switch_name(switch)}")
    others.push("door{gap}{door_name(letter)}{gap}={gap}{terms.join(gap)}")
  }

  var rows = List<Text>()
  for row, tiles in map.rows {
    symbols = List.filled_by(tiles.size, column => match tiles[column] {
      :wall => if rng.chance(0.5) { "#" } else { " " }
      :floor => if map.start == Point { row, column } { "@" } else { "." }
      :exit => "*"
      :switch(letter) => "{switch_name(letter)}"
      :door(letter) => "{door_name(letter)}"
    })

    rows.push(symbols.join(""))
    if rng.chance(0.2) { rows.push("  // @*") }
  }

  rng.shuffle(edit others)
  split = rng.between(0, others.size)
  (others[..split] + rows + others[split..])
    .map(line => "{line}{["\n", "\r\n", " \n", "// door A = b\n"][rng.below(4)]}")
    .join("")
}

test "a level with no mistake is accepted, however it's laid out" (seed: u32) {
  var rng = random.new(seed)
  map = any_level(edit rng)
  expect parse(written(edit rng, map)) == map
}

// Gives each door its own switch or a rule, and returns the rules and the switches in use.
fn any_rules(edit rng: Rng, doors: [u8]) -> (List<Text>, List<u8>) {
  var rules = List<Text>(), used = List<u8>()
  for door in doors {
    if rng.chance(0.5) {
      used.push(door.lower_ascii())
      continue
    }

    switches = rng.sample("abyz".bytes, rng.between(1, 3))
    terms = switches.map(switch => "{if rng.chance(0.5) { "!" } else { "" }}{Char(switch)}")
    rules.push("door {Char(door)} = {terms.join(" ")}")
    used.extend(switches)
  }

  (rules, used)
}

test "a level is refused just when a switch has no door, at the first place that one is drawn" {
  var refused = 0, accepted = 0
  for seed in 0..1000 {
    var rng = random.new(seed)
    doors = rng.sample("ABYZ".bytes, rng.between(0, 4))
    (rules, used) = any_rules(edit rng, doors)
    var cells = concat(["@*", doors, used])
    for _ in 0..rng.below(12) { cells.push("abyz.###"[rng.below(8)]) }
    rng.shuffle(edit cells)

    var others = rules + ["steps 1", "", "// a lazy note"]
    rng.shuffle(edit others)
    split = rng.between(0, others.size)
    var lines = copy others[..split], expected: Text? = none
    for row in cells.chunks(rng.between(1, 6)) {
      if rng.chance(0.3) { lines.push("// by and by") }
      lines.push(row.utf8_lossy())
      if expected is none
          and row.first_where(cell => cell is 'a'..='z' and not used.has(cell)) is some(switch) {
        expected = "line {lines.size}: no door uses switch {Char(switch)}"
          + " (a comment starts with //, and a decoy is drawn as .)"
      }
    }

    text = (lines + others[split..]).join(["\n", "\r\n", " // a buzz\n"][rng.below(3)])
    expect (text, mistake_in(text)) == (text, expected else "none")
    if expected is none { accepted += 1 } else { refused += 1 }
  }

  expect refused > 300 and accepted > 300
}
