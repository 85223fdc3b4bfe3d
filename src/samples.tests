// Makes small levels for tests.
import random
import /bench/cramped
import ./level_file
import ./model

// Most random levels need no helpers, so this skips those.
pub fn level_needing_help(seed: Int, max_cells: Int, max_steps: Int) -> Text {
  var rng = random.new(seed)
  loop {
    text = cramped.random_level(edit rng, max_cells, max_steps)
    if not model.can_win(level_file.parse(text), 1) { return text }
  }
}
