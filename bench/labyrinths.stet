// Makes random levels in the style of levels/labyrinth.txt, for tests and for timing.
import random { Rng }

// Rooms are 3 by 3 cells, on a plot of 3 by 3 rooms, with walls around them all.
const side = 13
const directions = [-side, side, -1, 1]

// The rooms form a chain from the start to the exit. The switches that open a door are in the rooms
// before it, and those that shut it can be anywhere.
pub fn labyrinth(edit rng: Rng, room_count: Int, steps: Int, door_width: Int = 1) -> Text {
  require 2 <= room_count <= 9, 1 <= door_width <= 3

  centers = chain_of_rooms(edit rng, room_count)
  var cells = List.filled(side * side, u8('#'))
  for center in centers {
    for row in -1..=1 {
      cells[center + row * side - 1..center + row * side + 2].fill('.')
    }
  }

  place(edit rng, edit cells, centers[0], '@')
  place(edit rng, edit cells, centers[room_count - 1], '*')
  switch_rooms = List.filled_by(room_count - 1, door => rng.between(max(door - 3, 0), door))

  var text = "steps {steps}\n"
  for door, room in switch_rooms {
    place(edit rng, edit cells, centers[room], 'a' + u8(door))
    along_wall = if (centers[door + 1] - centers[door]).abs() == 4 { side } else { 1 }
    middle = (centers[door] + centers[door + 1]) / 2
    first = rng.between(-1, 2 - door_width)
    for offset in first..first + door_width { cells[middle + offset * along_wall] = 'A' + u8(door) }
    text.add(rule(edit rng, door, switch_rooms))
  }

  for row in cells.chunks(side) { text.add("{row.utf8_lossy()}\n") }
  text
}

// Returns the cell in the middle of each room.
fn chain_of_rooms(edit rng: Rng, count: Int) -> List<Int> {
  plot = List.filled_by(9, room => (room / 3 * 4 + 2) * side + room % 3 * 4 + 2)
  var chain: List<Int> = [plot[rng.below(9)]]
  while chain.size < count {
    unused = directions
      .map(direction => chain[chain.size - 1] + 4 * direction)
      .filter(center => plot.has(center) and not chain.has(center))

    if rng.choice(unused) is some(next) { chain.push(next) } else { chain = [plot[rng.below(9)]] }
  }

  chain
}

fn place(edit rng: Rng, edit cells: [u8], center: Int, symbol: u8) {
  loop {
    cell = center + rng.between(-1, 1) * side + rng.between(-1, 1)
    if cells[cell] == '.' {
      cells[cell] = symbol
      return
    }
  }
}

// A door needs its own switch, and names up to two others.
fn rule(edit rng: Rng, door: Int, switch_rooms: [Int]) -> Text {
  var named: List<Int> = [door], text = "door {Char('A' + u8(door))} ="
  for _ in 0..rng.between(0, 2) { named.push_unique(rng.below(switch_rooms.size)) }
  for switch in named {
    shuts = switch != door and (switch_rooms[switch] > door or rng.chance(0.25))
    text.add(" {if shuts { "!" } else { "" }}{Char('a' + u8(switch))}")
  }

  text + "\n"
}

// Adds rows of a symbol above a labyrinth, with a way in from the room that has it. Returns none
// unless that room is at the top.
pub fn with_annex(text: Str, symbol: u8, row_count: Size) -> Text? {
  lines = text.lines()
  top = lines.size - side
  column = try lines[top + 1..top + 4].filter_map(row => row.find(symbol)).first()
  annex = List.filled(row_count, "{Char(symbol)}".repeat(side))
  wall = "{lines[top][..column]}.{lines[top][column + 1..]}"
  "{lines[..top].join("\n")}\n{annex.join("\n")}\n{wall}\n{lines[top + 1..].join("\n")}\n"
}
