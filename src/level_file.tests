fn mistake_in(text: Str) -> Text {
  _ = parse(text) catch mistake { return mistake.message() }
  "none"
}

test "a level has a clock, a map and rules for its doors" {
  parsed = parse("// Two doors\nsteps 12\ndoor B = a !c  // an airlock\n\n #a\n@cAB*\n")
  expect parsed.steps == 12 and parsed.start == Point { row: 1, column: 0 }
  expect parsed.rows[0] == [:wall, :wall, :switch(0)]
  expect parsed.rows[1] == [:floor, :switch(2), :door(0), :door(1), :exit]
  expect parsed.doors[0] == Door { opened_by: [0], shut_by: [] }
  expect parsed.doors[1] == Door { opened_by: [0], shut_by: [2] }
}

test "whatever isn't drawn is a wall" {
  parsed = parse("steps 1\n@*\n.")
  for (row, column) in [(-1, 0), (0, -1), (0, 2), (1, 1), (2, 0)] {
    expect parsed.tile(Point { row, column }) == :wall
  }
}

test "line endings, a byte-order mark and comments don't change the level" {
  expect parse("\u{feff}@.\r\n// between rows\r\n.* // beside one\r\nsteps 63\r\n")
    == parse("steps 63\n@.\n.*")
}

test "a bad clock is refused" {
  line = each("steps", "steps 0", "steps 64", "steps -1", "steps x", "steps 1 2")
  expect mistake_in("{line}\n@*") == "line 1: write steps and a number from 1 to 63"
}

test "a bad rule is refused" {
  line =
    each("door", "door A =", "door a = a", "door A a", "door A = B", "door A = !!a", "door AB = a")
  expect mistake_in("steps 5\n{line}\n@aA*")
    == "line 2: write a door's rule like this: door B = a c !d"
}

test "each other mistake is explained" {
  expect mistake_in("") == "the level needs a line such as: steps 20"
  expect mistake_in("steps 5\nsteps 5") == "line 2: the steps were already given"
  expect mistake_in("door A = a\ndoor A = b") == "line 2: door A already has a rule"
  expect mistake_in("door A = a !a") == "line 1: the rule names switch a twice"
  expect mistake_in("@.é") == "line 1: column 3 isn't one of # . @ * a-z A-Z or a space"
  expect mistake_in("@.\n\n.*")
    == "line 3: the map has already ended, so this would be a second one"
  expect mistake_in("@.\n.@") == "line 2: the map already has a start"
  expect mistake_in("steps 5\n.*") == "the map needs a start, drawn as @"
  expect mistake_in("steps 5\n@.") == "the map needs an exit, drawn as *"
  expect mistake_in("steps 5\ndoor B = a\n@a*") == "door B has a rule but isn't on the map"
  expect mistake_in("steps 5\n@A*") == "door A depends on switch a, which isn't on the map"
  expect mistake_in("steps 5\ndoor A = !b\n@A*")
    == "door A depends on switch b, which isn't on the map"
}

test "a damaged level is read or refused, without a panic" (position: u8, new_byte: u8?) {
  var text = copy "steps 12 // clock\ndoor B = a !c\n\n #a\n@cAB*\n".bytes
  index = Int(position) % text.size
  if new_byte is some(byte) { text[index] = byte } else { text.truncate(index) }
  parsed = parse(text.utf8_lossy()) catch _ { return }
  expect parsed.tile(parsed.start) == :floor
}
