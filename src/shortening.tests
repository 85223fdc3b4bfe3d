import ./level_file

// Shortens a plan that's written as `check` takes it.
fn shortened(text: Str, words: Str) -> Text {
  map = level_file.parse(text)
  found = words.words().map(word => plan.parse_moves(word) else panic("typo"))
  expect first_fault(map, found) is none

  shorten(map, found).map(moves => plan.moves_text(moves)).join(" ")
}

const one_door = "steps 6\n.a@A*"

test "a self stays on its switch after its last work, with no waits at the end" {
  expect shortened(one_door, "LL RR") == "L RR"
  expect shortened(one_door, "L...L ..RR") == "L ..RR"
  expect shortened(one_door, "L..... RR") == "L RR"
}

test "moves before the last work are kept, even if another self does that work too" {
  expect shortened(one_door, "LL.RL ...RR") == "LL.R ...RR"
  expect shortened(one_door, "L LRLR ..RR") == "L LRL ..RR"
}

test "the last self's moves don't change" {
  expect shortened(one_door, "L RRLR..") == "L RRLR.."
  expect shortened("steps 6\n@*.", "RRL.") == "RRL."
}

test "a self that never works has no moves" {
  expect shortened(one_door, "LL .L .RR") == ". .L .RR"
}

test "it isn't work to hold a switch for an earlier self, or for another door" {
  expect shortened("steps 6\n.a@Ab\n##B\n##*", "L RR L ..DD") == "L RR . ..DD"
}

test "work goes by the plan before anything is cut" {
  // Self 1 comes back at tick 5 only for a visit to the door that's left out.
  expect shortened(one_door, "LL..RL ....RL RR") == "LL..R . RR"
}

test "a later self that stays in a door gives work for as long as it is there" {
  expect shortened("steps 6\na@A*\n a", "L....R ....D R RR") == "L ....D . RR"
}

test "a self still leaves a switch that would shut a door on a later self" {
  text = "steps 8\ndoor B = !a\n..a@AB*"
  expect shortened(text, "LLL RRR") == "LL RRR"
  expect shortened(text, "L..L..L ..RRR") == "L..L ..RRR"
}

test "a self still leaves a switch that would shut a door on an earlier self" {
  text = "steps 8\ndoor B = !a\ndoor C = b\n.a@A.C*\n  B\n  b"
  expect shortened(text, ".DD LLR RRRR") == ".DD LL RRRR"
}

test "a self that has to move goes on past doors and switches where it can't stay" {
  text = "steps 8\ndoor B = !a !c\ndoor C = !b\n..cCa@A..Bb*"
  expect shortened(text, "LLLLL RRRRRR") == "LLLL RRRRRR"
}

test "a self that has to move can stop in a door that stays open" {
  text = "steps 8\ndoor B = !a\ndoor C = !c\n.Ca@AB*\nc"
  expect shortened(text, "LLL RRR") == "LL RRR"
}

test "two selves that move only for each other both stop" {
  text = "steps 8\ndoor A = a b\ndoor C = !b\ndoor D = !a\n.C.a@A*\n    b\n    .\n    D\n    ."
  expect shortened(text, "LLLL DDDD RR") == "L D RR"
}
