// Puts results into words. People count selves and loops from 1.
import ./level { Level, door_name }
import ./referee { Fault }

pub fn fault_text(level: Level, fault: Fault) -> Text {
  match fault {
    :too_many_moves(who) => "Rejected: self {who + 1} has more moves than the loop's {level.steps.with_noun("step", "steps")}."
    :hits_wall(who, tick) => "Rejected: self {who + 1} walks into a wall at tick {tick}."
    :locked_out(who, tick, door) =>
      "Rejected: door {door_name(door)} isn't open for self {who + 1} at tick {tick}."
    :paradox(who, tick, door, culprit) =>
      "Paradox: self {culprit + 1} shuts door {door_name(door)} on self {who + 1} at tick {tick}."
    :no_escape => "Rejected: the last self isn't on an exit when the clock resets."
  }
}

pub fn selves_text(count: Int) -> Text { count.with_noun("self", "selves") }
