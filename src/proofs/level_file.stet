// How each line changes a draft, and why the last draft is the level that all the lines describe.
part of level_file

spec fn adds_line(before: Draft, after: Draft, line: Str) -> Bool {
  (if kind(line) is :steps {
    before.steps is none and after.steps is some(steps) and format.gives_steps(line, steps)
  } else {
    after.steps == before.steps
  })
    and (if kind(line) is :rule {
      any letter in 0..letter_count {
        format.is_rule_for(line, letter)
          and adds_rule(before, after, letter, format.words(line)[3..])
      }
    } else {
      identical(after.rules, before.rules)
    })
    and (if kind(line) is :row {
      adds_row(before, after, format.content(line).trim_end())
    } else {
      after.rows == before.rows and after.start == before.start
    })
    and after.is_map_over
      == if kind(line) is :row | :comment { before.is_map_over } else { not before.rows.is_empty() }
}

spec fn adds_rule(before: Draft, after: Draft, letter: Letter, terms: [[u8]]) -> Bool {
  not before.rules.has(letter)
    and after.rules.get(letter) is some(door)
    and format.name_switches(terms, door)
    and every other in 0..letter_count {
      other == letter or after.rules.get(other) == before.rules.get(other)
    }
}

spec fn adds_row(before: Draft, after: Draft, symbols: [u8]) -> Bool {
  not before.is_map_over
    and after.rows.size == before.rows.size + 1
    and after.rows[..before.rows.size] == before.rows
    and format.draw_row(symbols, after.rows[before.rows.size])
    and adds_start(before.start, after.start, before.rows.size, symbols)
}

spec fn adds_start(before: Point?, after: Point?, row: Int, symbols: [u8]) -> Bool {
  if after == before { return not symbols.has('@') }
  before is none
    and after is some(at)
    and at.row == row
    and 0 <= at.column < symbols.size
    and every column, symbol in symbols { (symbol == '@') == (column == at.column) }
}

spec fn Draft.has_read(self, lines: [Str]) -> Bool {
  @has_map(lines) and @has_ended(lines) and @has_steps(lines) and @has_rules(lines)
}

spec fn Draft.has_map(self, lines: [Str]) -> Bool {
  format.draw(lines, @rows) and format.start_at(format.drawing(lines), @start)
}

spec fn Draft.has_ended(self, lines: [Str]) -> Bool {
  format.is_one_map(lines)
    and (@rows.size > 0) == (any first in 0..lines.size { kind(lines[first]) is :row })
    and @is_map_over == format.end_a_map(lines, lines.size)
}

spec fn Draft.has_steps(self, lines: [Str]) -> Bool {
  if @steps is some(steps) {
    format.give_steps(lines, steps)
  } else {
    every line in lines { kind(line) is not :steps }
  }
}

spec fn Draft.has_rules(self, lines: [Str]) -> Bool {
  format.have_one_rule_each(lines) and every letter in 0..letter_count {
    if @rules.get(letter) is some(door) {
      format.have_rule(lines, letter) and format.give_rule(lines, letter, door)
    } else {
      not format.have_rule(lines, letter)
    }
  }
}

spec fn Draft.becomes(self, parsed: Level) -> Bool {
  @steps == parsed.steps
    and @start == parsed.start
    and @rows == parsed.rows
    and format.is_drawn(@rows, :exit)
    and every letter in 0..letter_count { @has_door(letter, parsed.doors[letter]) }
}

spec fn Draft.has_door(self, letter: Letter, door: Door) -> Bool {
  if not format.is_drawn(@rows, :door(letter)) {
    return not @rules.has(letter) and door.opened_by.is_empty() and door.shut_by.is_empty()
  }

  (every switch in door.opened_by + door.shut_by { format.is_drawn(@rows, :switch(switch)) })
    and if @rules.get(letter) is some(rule) {
      door == rule
    } else {
      door.opened_by == [letter] and door.shut_by.is_empty()
    }
}

spec fn only_drawn_doors_have_switches(parsed: Level) -> Bool {
  every letter, door in parsed.doors {
    format.is_drawn(parsed.rows, :door(letter))
      or (door.opened_by.is_empty() and door.shut_by.is_empty())
  }
}

proof fn read_one_more(before: Draft, after: Draft, lines: [Str]) {
  require lines.size > 0, before.has_read(lines[..lines.size - 1])
  require adds_line(before, after, lines[lines.size - 1])
  claim after.has_read(lines)

  prove lines == lines[..lines.size - 1] + [lines[lines.size - 1]]
  prove after.has_map(lines)
  prove after.has_ended(lines)
  prove after.has_steps(lines)
  prove after.has_rules(lines)
}

proof fn read_all(draft: Draft, lines: [Str], parsed: Level) {
  require draft.has_read(lines), draft.becomes(parsed), format.uses_every_switch(parsed)
  claim format.describe(lines, parsed)
}
