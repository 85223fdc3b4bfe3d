// A plan is each self's recorded moves, with the earliest self first.
import ./level { Point }

pub table Move | symbol: u8 | rows: Int | columns: Int {
  up           | 'U'        | -1        | 0
  down         | 'D'        | 1         | 0
  left         | 'L'        | 0         | -1
  right        | 'R'        | 0         | 1
  wait         | '.'        | 0         | 0
}

// A self that has run out of moves waits where it is until the clock resets.
pub type Moves = List<Move>

// Returns where a self is at a tick. The first move takes it from tick 0 to tick 1.
pub fn position(start: Point, moves: [Move], tick: Size) -> Point {
  claim result.row == start.row + made(moves, tick, :down) - made(moves, tick, :up)
  claim result.column == start.column + made(moves, tick, :right) - made(moves, tick, :left)

  var at = start
  for move in moves.first_items(tick) { at = move.from(at) }
  at
}

// Counts the moves of one kind that a self has made by a tick.
pub spec fn made(moves: [Move], tick: Int, kind: Move) -> Int {
  moves[..tick.clamp(0, moves.size)].count(move => move == kind)
}

pub fn Move.from(self, at: Point) -> Point {
  Point { row: at.row + @rows, column: at.column + @columns }
}

pub fn parse_moves(text: Str) -> Moves? {
  var moves = List<Move>()
  for symbol in text.bytes {
    moves.push(try Move.all.first_where(move => move.symbol == symbol))
  }

  moves
}

// A self that never moves is written as one wait, so that it's still a word.
pub fn moves_text(moves: [Move]) -> Text {
  if moves.is_empty() { return moves_text([:wait]) }

  var text = ""
  for move in moves { text.push_char(Char(move.symbol)) }
  text
}

expect moves_text([:up, :down, :left, :right, :wait]) == "UDLR." and moves_text([]) == "."
expect parse_moves("UDLR.") == [:up, :down, :left, :right, :wait]
expect parse_moves("RX") is none
