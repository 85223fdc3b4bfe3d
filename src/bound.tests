import ./level_file

test "each switch that a door within reach names allows a helper for each step" {
  expect most_selves(level_file.parse("steps 5\n@.*")) == 1
  expect most_selves(level_file.parse("steps 5\ndoor A = a !b\nzab@A*#Z")) == 11
  expect most_selves(level_file.parse("steps 3\nab@A*.B")) == 4
}
