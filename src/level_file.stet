// Reads a level from the text that a designer writes. README.md describes the format.
import ./level { Door, Letter, Level, Point, Steps, Tile, door_name, letter_count, switch_name }
import ./level_format as format { kind }

part proofs/level_file

pub type Problem =
  | bad_steps
  | second_steps
  | no_steps
  | bad_door
  | second_rule(Letter)
  | repeated_switch(Letter)
  | unknown_symbol(column: Int)
  | second_map
  | second_start
  | no_start
  | no_exit
  | missing_door(Letter)
  | missing_switch(door: Letter, switch: Letter)
  | unused_switch(Letter)

// A mistake that isn't on any one line has no line number.
pub data Mistake { line: Int?, problem: Problem }

// What has been read so far.
type Draft {
  steps: Steps? = none,
  start: Point? = none,
  rows: List<List<Tile>> = [],
  is_map_over: Bool = false,
  rules: Map<Letter, Door> = Map(),
}

pub fn parse(text: Str) -> Level {
  claim if succeeds {
    format.describe(text.trim_prefix("\u{feff}").lines(), result)
  }

  lines = text.trim_prefix("\u{feff}").lines()
  var draft = Draft {}, line_of_row = List<Int>()
  for index, line in lines {
    // The draft says just what the lines so far do.
    invariant draft.has_read(lines[..index])

    spec before = draft
    draft.read_line(line) catch problem { fail Mistake { line: index + 1, problem } }
    proof read_one_more(before, draft, lines[..index + 1])
    if draft.rows.size > line_of_row.size { line_of_row.push(index + 1) }
  }

  parsed = draft.finish() catch problem { fail Mistake { line: none, problem } }
  if first_unused_switch(parsed) is some((row, switch)) {
    fail Mistake { line: line_of_row[row], problem: :unused_switch(switch) }
  }

  proof read_all(draft, lines, parsed)
  parsed
}

fn Draft.read_line(edit self, line: Str) {
  claim if succeeds { adds_line(old self, self, line) }

  (content, comment) = line.cut_text("//")
  if content.is_blank() and comment is not none { return }

  words = content.words().list()
  match words {
    [] => {}
    ["steps", ..] => @read_steps(words[1..])
    ["door", ..] => @read_rule(words[1..])
    else => return @read_row(content.trim_end())
  }

  @is_map_over = not @rows.is_empty()
}

fn Draft.read_steps(edit self, words: [Str]) {
  claim if succeeds {
    old @steps is none
      and words.size == 1
      and @steps is some(steps)
      and parsed_int(words[0]) == steps
  }

  if @steps is not none { fail Problem.second_steps }
  [digits] = words else fail Problem.bad_steps
  number = digits.to_int() else fail Problem.bad_steps
  @steps = Steps.of(number) else fail Problem.bad_steps
}

// Reads the words after "door", such as "B = a c !d".
fn Draft.read_rule(edit self, words: [Str]) {
  claim if succeeds {
    words.size > 2 and words[0].size == 1 and words[1] == "=" and any letter in 0..letter_count {
      format.stands_for(words[0][0], :door(letter))
        and adds_rule(old self, self, letter, words[2..])
    }
  }

  [name, "=", _, ..] = words else fail Problem.bad_door
  some(:door(letter)) = lone_tile(name) else fail Problem.bad_door
  if @rules.has(letter) { fail Problem.second_rule(letter) }

  @rules[letter] = read_switches(words[2..])
}

fn read_switches(words: [Str]) -> Door {
  claim if succeeds { format.name_switches(words, result) }

  var door = Door { opened_by: [], shut_by: [] }
  for word in words {
    some(:switch(switch)) = lone_tile(word.trim_prefix("!")) else fail Problem.bad_door
    if door.opened_by.has(switch) or door.shut_by.has(switch) {
      fail Problem.repeated_switch(switch)
    }

    prove if word.starts_with("!") {
      format.shuts(word, switch)
    } else {
      format.opens(word, switch)
    }

    if word.starts_with("!") { door.shut_by.push(switch) } else { door.opened_by.push(switch) }
  }

  door
}

fn Draft.read_row(edit self, symbols: Str) {
  claim if succeeds { adds_row(old self, self, symbols) }

  var row = List<Tile>()
  for column, symbol in symbols.bytes {
    row.push(tile_of(symbol) else fail Problem.unknown_symbol(column + 1))
    if symbol != '@' { continue }
    if @start is not none { fail Problem.second_start }
    @start = Point { row: @rows.size, column }
  }

  if @is_map_over { fail Problem.second_map }
  @rows.push(row)
}

fn Draft.finish(self) -> Level {
  claim if succeeds { @becomes(result) }

  steps = @steps else fail Problem.no_steps
  start = @start else fail Problem.no_start
  if not @has(:exit) { fail Problem.no_exit }

  var doors = [Door { opened_by: [], shut_by: [] }; letter_count]
  for letter in 0..letter_count {
    if not @has(:door(letter)) {
      if @rules.has(letter) { fail Problem.missing_door(letter) }
      continue
    }

    door = @rules.get(letter) else Door { opened_by: [letter], shut_by: [] }
    for switch in door.opened_by + door.shut_by {
      if not @has(:switch(switch)) { fail Problem.missing_switch(letter, switch) }
    }

    doors[letter] = door
  }

  Level { steps, start, rows: @rows, doors }
}

fn Draft.has(self, tile: Tile) -> Bool {
  claim result == format.is_drawn(@rows, tile)

  @rows.any(row => row.has(tile))
}

// Returns the switch's row and its letter.
fn first_unused_switch(parsed: Level) -> (Size, Letter)? {
  proved require only_drawn_doors_have_switches(parsed)
  claim if result is some((row, switch)) {
    row < parsed.rows.size
      and parsed.rows[row].has(:switch(switch))
      and not format.is_used(parsed, switch)
  } else {
    format.uses_every_switch(parsed)
  }

  is_used = List.filled_by(letter_count, switch => {
    parsed.doors.any(door => door.opened_by.has(switch) or door.shut_by.has(switch))
  })

  for row, tiles in parsed.rows {
    for tile in tiles {
      if tile is :switch(switch) and not is_used[switch] { return (row, switch) }
    }
  }

  none
}

fn lone_tile(word: Str) -> Tile? {
  if word.size == 1 { tile_of(word[0]) } else { none }
}

fn tile_of(symbol: u8) -> Tile? {
  claim if result is some(tile) { format.stands_for(symbol, tile) }

  match symbol {
    '#' | ' ' => :wall
    '.' | '@' => :floor
    '*' => :exit
    'a'..='z' => :switch(Int(symbol - 'a'))
    'A'..='Z' => :door(Int(symbol - 'A'))
    else => none
  }
}

pub fn Mistake.message(self) -> Text {
  problem: Text = match @problem {
    :bad_steps => "write steps and a number from 1 to {level.max_steps}"
    :second_steps => "the steps were already given"
    :no_steps => "the level needs a line such as: steps 20"
    :bad_door => "write a door's rule like this: door B = a c !d"
    :second_rule(door) => "door {door_name(door)} already has a rule"
    :repeated_switch(switch) => "the rule names switch {switch_name(switch)} twice"
    :unknown_symbol(column) => "column {column} isn't one of # . @ * a-z A-Z or a space"
    :second_map => "the map has already ended, so this would be a second one"
    :second_start => "the map already has a start"
    :no_start => "the map needs a start, drawn as @"
    :no_exit => "the map needs an exit, drawn as *"
    :missing_door(door) => "door {door_name(door)} has a rule but isn't on the map"
    :missing_switch(door, switch) =>
      "door {door_name(door)} depends on switch {switch_name(switch)}, which isn't on the map"
    :unused_switch(switch) => "no door uses switch {switch_name(switch)} (a comment starts with //, and a decoy is drawn as .)"
  }

  if @line is some(line) { "line {line}: {problem}" } else { problem }
}
