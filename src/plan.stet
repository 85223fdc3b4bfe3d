// A plan is each self's recorded moves, with the earliest self first.
import ./level { Point }

pub table Move | symbol: u8 | rows: Int | columns: Int {
  up           | 'U'        | -1        | 0
  down         | 'D'        | 1         | 0
  left         | 'L'        | 0         | -1
  right        | 'R'        | 0         | 1
  wait         | '.'        | 0         | 0
}

// A self that has run out of moves waits where it is until the clock resets.
pub type Moves = List<Move>

// Returns where a self is at a tick. The first move takes it from tick 0 to tick 1.
pub fn position(start: Point, moves: [Move], tick: Size) -> Point {
  claim result.row == start.row + made(moves, tick, :down) - made(moves, tick, :up)
  claim result.column == start.column + made(moves, tick, :right) - made(moves, tick, :left)

  var at = start
  for move in moves.first_items(tick) { at = move.from(at) }
  at
}

// Counts the moves of one kind that a self has made by a tick.
pub spec fn made(moves: [Move], tick: Int, kind: Move) -> Int {
  moves[..tick.clamp(0, moves.size)].count(move => move == kind)
}

pub fn Move.from(self, at: Point) -> Point {
  Point { row: at.row + @rows, column: at.column + @columns }
}

pub spec fn letter_for(move: Move) -> u8 {
  match move {
    :up => 'U'
    :down => 'D'
    :left => 'L'
    :right => 'R'
    :wait => '.'
  }
}

pub spec fn spelling(moves: [Move]) -> [u8] { moves.map(move => letter_for(move)) }

pub fn parse_moves(text: Str) -> Moves? {
  claim if result is some(moves) { spelling(moves) == text.bytes }
  claim (result is not none) == every symbol in text.bytes { symbol is 'U' | 'D' | 'L' | 'R' | '.' }

  var moves = List<Move>()
  for symbol in text.bytes {
    moves.push(try Move.all.first_where(move => move.symbol == symbol))
  }

  moves
}

// A self that never moves is written as one wait, so that it's still a word.
pub fn moves_text(moves: [Move]) -> Text {
  claim result == if moves.is_empty() { "." } else { spelling(moves) }

  if moves.is_empty() { return "." }

  var text = ""
  for move in moves { text.push_char(Char(move.symbol)) }
  text
}

// So `check` is given the very moves that `solve` printed.
pub proof fn printed_moves_read_back(moves: [Move]) {
  claim parse_moves(moves_text(moves)) is some(parsed)
    and parsed == if moves.is_empty() { [:wait] } else { moves }
}

expect moves_text([:up, :down, :left, :right, :wait]) == "UDLR." and moves_text([]) == "."
expect parse_moves("UDLR.") == [:up, :down, :left, :right, :wait]
expect parse_moves("RX") is none
