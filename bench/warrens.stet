// Makes random levels with all that a labyrinth lacks: many doors, wide doors and doors that touch,
// ways round a door, letters that are drawn twice, and little or no plain floor.
import random { Rng }

// The map is a row of rooms, and each door stands between two of them. Door n needs switch n, which
// is somewhere nearer the start.
pub fn warren(edit rng: Rng, door_count: Int, steps: Int) -> Text {
  require 1 <= door_count <= 26

  height = rng.between(2, 4)
  widest = (steps / door_count - 1).clamp(1, 4)

  // Much clutter in a long map nearly always blocks it.
  clutter = [0.0, 0.4, 1.0, 2.5][rng.below(4)] / F64(max(door_count, 3))
  var rooms =
    List.filled_by(door_count + 1, _ => { List.filled(height * rng.between(1, widest), u8('.')) })

  home = if rng.chance(0.3) { rng.below(door_count / 3 + 1) } else { 0 }
  place(edit rng, edit rooms[home], height, '@')
  place(edit rng, edit rooms[door_count], height, '*')

  var text = "steps {steps}\n"
  for door in 0..door_count {
    near_side = if door < home { door + 1 } else { door }
    room = if rng.chance(0.7) { near_side } else { rng.between(min(near_side, home), near_side) }
    place(edit rng, edit rooms[room], height, 'a' + u8(door))
    text.add(rule(edit rng, door, door_count))
  }

  var columns = List<u8>()
  for door, room in rooms {
    for symbol in room {
      is_cluttered = symbol == '.' and rng.chance(clutter)
      columns.push(if is_cluttered { any_symbol(edit rng, door, door_count) } else { symbol })
    }

    if door == door_count { break }
    doorway = rng.below(height)
    for row in 0..height {
      columns.push(if row == doorway or rng.chance(0.3) { 'A' + u8(door) } else { '#' })
    }
  }

  for row in 0..height {
    for column in columns.chunks(height) { text.push_char(Char(column[row])) }
    text.add("\n")
  }

  text
}

// A room is a column at a time, and gets another if it's full.
fn place(edit rng: Rng, edit room: List<u8>, height: Int, symbol: u8) {
  if not room.has('.') { room.grow_by(height, '.') }
  var cell = rng.below(room.size)
  while room[cell] != '.' { cell = rng.below(room.size) }
  room[cell] = symbol
}

// The letters are those of the nearby doors.
fn any_symbol(edit rng: Rng, room: Int, door_count: Int) -> u8 {
  letter = u8((room + rng.between(-2, 0)).clamp(0, door_count - 1))
  ['#', 'a' + letter, 'a' + letter, 'A' + letter, 'A' + letter][rng.below(5)]
}

fn rule(edit rng: Rng, door: Int, door_count: Int) -> Text {
  var named: List<Int> = [door], text = "door {Char('A' + u8(door))} ="
  for _ in 0..rng.between(0, 2) {
    named.push_unique((door + rng.between(-3, 2)).clamp(0, door_count - 1))
  }

  for switch in named {
    shuts = switch > door or (switch < door and rng.chance(0.3))
    text.add(" {if shuts { "!" } else { "" }}{Char('a' + u8(switch))}")
  }

  text + "\n"
}
