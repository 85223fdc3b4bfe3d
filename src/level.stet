// A level: its map, its doors and the length of its loop.

pub const letter_count = 26

// A loop of n steps has the ticks 0 to n, and each tick is one bit of a 64-bit mask.
pub const max_steps = 63

pub type Steps = Int where 1 <= it <= max_steps

// The name of a switch or a door. 0 is a or A.
pub type Letter = Int where 0 <= it < letter_count

pub type Tile = wall | floor | exit | switch(Letter) | door(Letter)

pub data Point { row: Int, column: Int }

// A door is open at a tick if all of opened_by are held at that tick, and none of shut_by are.
pub data Door { opened_by: List<Letter>, shut_by: List<Letter> }

pub data Level { steps: Steps, start: Point, rows: List<List<Tile>>, doors: [Door; letter_count] }

// Rows may differ in length, and whatever isn't drawn is a wall.
pub fn Level.tile(self, at: Point) -> Tile {
  row = @rows.get(at.row) else return :wall
  row.get(at.column) else :wall
}

// The same map and doors, in a loop of another length.
pub spec fn with_steps(level: Level, steps: Steps) -> Level { Level { ..level, steps } }

// The two differ at most in their steps.
pub spec fn is_same_map(a: Level, b: Level) -> Bool {
  a.start == b.start and a.rows == b.rows and a.doors == b.doors
}

pub fn switch_name(letter: Letter) -> Char { Char(u8('a') + u8(letter)) }

pub fn door_name(letter: Letter) -> Char { Char(u8('A') + u8(letter)) }
