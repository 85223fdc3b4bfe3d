// Makes random levels that are one open room, with a row of doors that leads to the exit.
import random { Rng }

// The room is square, with the start in its middle and a switch for each door anywhere else.
pub fn hall(edit rng: Rng, side: Int, door_count: Int, steps: Int) -> Text {
  require 1 <= door_count <= 26, door_count < side * side

  var cells = List.filled(side * side - 1, u8('.')), doors = ""
  for door in 0..door_count {
    cells[door] = 'a' + u8(door)
    doors.push_char(Char('A' + u8(door)))
  }

  rng.shuffle(edit cells)
  cells.insert(side / 2 * side + side / 2, '@')

  var text = "steps {steps}\n"
  for row in 0..side {
    way_out = if row == side / 2 { "{doors}*" } else { "" }
    text.add("{cells[row * side..][..side].utf8_lossy()}{way_out}\n")
  }

  text
}
