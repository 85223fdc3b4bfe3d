import ./level_file

fn judge(text: Str, selves: [Str]) -> Fault? {
  first_fault(
    level_file.parse(text),
    selves.map(moves => plan.parse_moves(moves) else panic("typo")),
  )
}

const one_door = "steps 4\na@A*"

test "an earlier self can hold a door open" { expect judge(one_door, ["L", "RR"]) is none }

test "a door is open only at the very ticks when its switch is held" {
  expect judge(one_door, [".LR", ".RR"]) is none
  expect judge(one_door, [".LR", "RR"]) == :locked_out(1, 1, 0)
  expect judge(one_door, [".LR", ".R.R"]) == :locked_out(1, 3, 0)
}

test "a self can't open a door for itself, even from beside it" {
  expect judge("steps 4\n@aA*", ["RRR"]) == :locked_out(0, 2, 0)
}

test "a later self can't open a door for an earlier one" {
  expect judge(one_door, ["RR", "L", "RR"]) == :locked_out(0, 1, 0)
}

test "a door that names several switches needs them all" {
  text = "steps 3\ndoor A = a b\n b\na@A*"
  expect judge(text, ["L", "RR"]) == :locked_out(1, 1, 0)
  expect judge(text, ["L", "U", "RR"]) is none
}

test "shutting a door on an earlier self is a paradox" {
  text = "steps 4\ndoor B = !b\n *\n A\n b\n @Ba"
  expect judge(text, ["RR", "UUU"]) == :paradox(0, 1, 1, 1)
  expect judge(text, ["RR", ".UUU"]) is none
}

test "a paradox counts even on the last tick, long after the earlier self has stopped" {
  text = "steps 4\ndoor B = !b\n *\nb@B"
  expect judge(text, ["R", "...L", "U"]) == :paradox(0, 4, 1, 1)
}

test "an earlier self can shut a door on the newest" {
  expect judge("steps 2\ndoor B = !b\nb@B*", ["L", "RR"]) == :locked_out(1, 1, 1)
}

test "walls, the edge of the map and the clock stop a self" {
  expect judge("steps 4\n@#*", ["RR"]) == :hits_wall(0, 1)
  expect judge("steps 4\n@*", [".U"]) == :hits_wall(0, 2)
  expect judge("steps 1\n@.*", ["RR"]) == :too_many_moves(0)
}

test "a later self with too many moves doesn't hide what went wrong in an earlier loop" {
  expect judge(one_door, ["RR", "....."]) == :locked_out(0, 1, 0)
  expect judge(one_door, [".....", "RR"]) == :too_many_moves(0)
}

test "the last self has to end on an exit" {
  expect judge("steps 2\n@*", []) == :no_escape
  expect judge("steps 2\n@*", ["RL"]) == :no_escape
  expect judge("steps 2\n@*", ["R", ""]) == :no_escape
  expect judge("steps 2\n@*", [".R"]) is none
}
