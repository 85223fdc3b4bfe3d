import ./level_file

fn seals(text: Str) -> Bool { is_sealed(level_file.parse(text)) }

test "a level is sealed if the exit is walled off, too far away or behind its own switch" {
  expect seals("steps 9\n@#*") and seals("steps 1\n@.*") and seals("steps 30\n@aAbB.Cc*")
  expect not seals("steps 2\n@.*") and not seals("steps 30\n@aAbB.cC*")
}

test "a level is sealed if a door opens too late" {
  expect seals("steps 4\na..@A.*") and not seals("steps 5\na..@A.*")
}

test "a level that only a paradox makes impossible isn't sealed" {
  expect not seals("steps 3\ndoor B = !b\n*\nA\nb\n@Ba")
}
