// What a level's text means, as README.md and NOTES.md describe it. This is only for claims, and is
// never built.
import ./level { Door, Letter, Level, Point, Tile, letter_count }

// The lines have no mistake, and this is the level that they describe.
pub spec fn describe(lines: [Str], level: Level) -> Bool {
  draw(lines, level.rows)
    and is_one_map(lines)
    and start_at(drawing(lines), level.start)
    and give_steps(lines, level.steps)
    and is_drawn(level.rows, :exit)
    and have_one_rule_each(lines)
    and uses_every_switch(level)
    and every letter in 0..letter_count {
      give_door(lines, level.rows, letter, level.doors[letter])
    }
}

pub type Kind = comment | blank | steps | rule | row

// A line up to its comment.
pub spec fn content(line: Str) -> Str { line.cut_text("//").0 }

pub spec fn words(line: Str) -> [List<u8>] { content(line).word_list() }

pub spec fn kind(line: Str) -> Kind {
  if content(line).is_blank() and line.cut_text("//").1 is not none { return :comment }
  if words(line).is_empty() { return :blank }
  if words(line)[0] == "steps" { :steps } else if words(line)[0] == "door" { :rule } else { :row }
}

// The symbols in each row of the map.
pub spec fn drawing(lines: [Str]) -> [[u8]] {
  line = lines.last() else return []
  earlier = drawing(lines[..lines.size - 1])
  if kind(line) is :row { earlier + [content(line).trim_end().bytes] } else { earlier }
}

pub spec fn stands_for(symbol: u8, tile: Tile) -> Bool {
  match tile {
    :wall => symbol is '#' | ' '
    :floor => symbol is '.' | '@'
    :exit => symbol == '*'
    :switch(letter) => symbol == 'a' + letter
    :door(letter) => symbol == 'A' + letter
  }
}

pub spec fn draw_row(symbols: [u8], tiles: [Tile]) -> Bool {
  symbols.size == tiles.size
    and every column, symbol in symbols { stands_for(symbol, tiles[column]) }
}

pub spec fn draw(lines: [Str], rows: [List<Tile>]) -> Bool {
  drawing(lines).size == rows.size
    and every row, symbols in drawing(lines) { draw_row(symbols, rows[row]) }
}

// Only comments come between the rows.
pub spec fn is_one_map(lines: [Str]) -> Bool {
  every last in 0..lines.size { kind(lines[last]) is not :row or not end_a_map(lines, last) }
}

// Among the first few lines, a row is followed by a blank line, the steps or a rule.
pub spec fn end_a_map(lines: [Str], count: Int) -> Bool {
  any end in 0..min(count, lines.size) {
    kind(lines[end]) is :blank | :steps | :rule
      and any first in 0..end { kind(lines[first]) is :row }
  }
}

// This is the only @, or there's none.
pub spec fn start_at(rows: [[u8]], start: Point?) -> Bool {
  (if start is some(at) {
    0 <= at.row < rows.size and 0 <= at.column < rows[at.row].size
  } else {
    true
  })
    and every row, symbols in rows {
      every column, symbol in symbols {
        (symbol == '@') == (start is some(at) and at.row == row and at.column == column)
      }
    }
}

pub spec fn gives_steps(line: Str, steps: Int) -> Bool {
  words(line).size == 2 and parsed_int(words(line)[1]) == steps
}

pub spec fn give_steps(lines: [Str], steps: Int) -> Bool {
  lines.count(line => kind(line) is :steps) == 1
    and every line in lines { kind(line) is not :steps or gives_steps(line, steps) }
}

pub spec fn is_drawn(rows: [List<Tile>], tile: Tile) -> Bool {
  any tiles in rows { tiles.has(tile) }
}

pub spec fn is_rule_for(line: Str, letter: Letter) -> Bool {
  kind(line) is :rule
    and words(line).size > 3
    and words(line)[1].size == 1
    and stands_for(words(line)[1][0], :door(letter))
    and words(line)[2] == "="
}

pub spec fn have_one_rule_each(lines: [Str]) -> Bool {
  (every line in lines {
    kind(line) is not :rule or any letter in 0..letter_count { is_rule_for(line, letter) }
  }) and every letter in 0..letter_count { lines.count(line => is_rule_for(line, letter)) <= 1 }
}

pub spec fn opens(word: [u8], switch: Letter) -> Bool { word.size == 1 and word[0] == 'a' + switch }

pub spec fn shuts(word: [u8], switch: Letter) -> Bool {
  word.size == 2 and word[0] == '!' and word[1] == 'a' + switch
}

// Each of the words after = names a different switch, and the door has just those.
pub spec fn name_switches(terms: [[u8]], door: Door) -> Bool {
  (every word in terms {
    any switch in 0..letter_count { opens(word, switch) or shuts(word, switch) }
  })
    and every switch in 0..letter_count {
      terms.count(word => opens(word, switch)) == Int(door.opened_by.has(switch))
        and terms.count(word => shuts(word, switch)) == Int(door.shut_by.has(switch))
        and not (door.opened_by.has(switch) and door.shut_by.has(switch))
    }
}

pub spec fn give_rule(lines: [Str], letter: Letter, door: Door) -> Bool {
  every line in lines {
    not is_rule_for(line, letter) or name_switches(words(line)[3..], door)
  }
}

pub spec fn have_rule(lines: [Str], letter: Letter) -> Bool {
  any line in lines { is_rule_for(line, letter) }
}

pub spec fn give_door(lines: [Str], rows: [List<Tile>], letter: Letter, door: Door) -> Bool {
  if not is_drawn(rows, :door(letter)) { return not have_rule(lines, letter) }

  (every switch in door.opened_by + door.shut_by { is_drawn(rows, :switch(switch)) })
    and if have_rule(lines, letter) {
      give_rule(lines, letter, door)
    } else {
      door.opened_by == [letter] and door.shut_by.is_empty()
    }
}

// A door on the map is opened or shut by this switch.
pub spec fn is_used(level: Level, switch: Letter) -> Bool {
  any letter in 0..letter_count {
    is_drawn(level.rows, :door(letter))
      and (level.doors[letter].opened_by.has(switch) or level.doors[letter].shut_by.has(switch))
  }
}

pub spec fn uses_every_switch(level: Level) -> Bool {
  every switch in 0..letter_count {
    if is_drawn(level.rows, :switch(switch)) { is_used(level, switch) }
  }
}
