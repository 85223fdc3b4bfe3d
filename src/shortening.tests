import random { Rng }
import ./level_file
import ./plan { Move }

// Reads a plan that's written as `check` takes it.
pub fn plan_of(words: Str) -> List<Moves> {
  words.words().map(word => plan.parse_moves(word) else panic("typo"))
}

pub fn words_of(selves: [Moves]) -> Text { selves.map(moves => plan.moves_text(moves)).join(" ") }

fn shortened(text: Str, words: Str) -> Text {
  map = level_file.parse(text)
  found = plan_of(words)
  expect first_fault(map, found) is none

  words_of(shorten(map, found))
}

pub const one_door = "steps 6\n.a@A*"

test "a self stays on its switch after its last work, with no waits at the end" {
  expect shortened(one_door, "LL RR") == "L RR"
  expect shortened(one_door, "L...L ..RR") == "L ..RR"
  expect shortened(one_door, "L..... RR") == "L RR"
}

test "moves before the last work are kept, even if another self does that work too" {
  expect shortened(one_door, "LL.RL ...RR") == "LL.R ...RR"
  expect shortened(one_door, "L LRLR ..RR") == "L LRL ..RR"
}

test "the last self's moves don't change" {
  expect shortened(one_door, "L RRLR..") == "L RRLR.."
  expect shortened("steps 6\n@*.", "RRL.") == "RRL."
}

test "a self that never works has no moves" {
  expect shortened(one_door, "LL .L .RR") == ". .L .RR"
}

test "it isn't work to hold a switch for an earlier self, or for another door" {
  expect shortened("steps 6\n.a@Ab\n##B\n##*", "L RR L ..DD") == "L RR . ..DD"
}

test "work goes by the plan before anything is cut" {
  // Self 1 comes back at tick 5 only for a visit to the door that's left out.
  expect shortened(one_door, "LL..RL ....RL RR") == "LL..R . RR"
}

test "a later self that stays in a door gives work for as long as it is there" {
  expect shortened("steps 6\na@A*\n a", "L....R ....D R RR") == "L ....D . RR"
}

test "a self still leaves a switch that would shut a door on a later self" {
  text = "steps 8\ndoor B = !a\n..a@AB*"
  expect shortened(text, "LLL RRR") == "LL RRR"
  expect shortened(text, "L..L..L ..RRR") == "L..L ..RRR"
}

test "a self still leaves a switch that would shut a door on an earlier self" {
  text = "steps 8\ndoor B = !a\ndoor C = b\n.a@A.C*\n  B\n  b"
  expect shortened(text, ".DD LLR RRRR") == ".DD LL RRRR"
}

test "a self that has to move goes on past doors and switches where it can't stay" {
  text = "steps 8\ndoor B = !a !c\ndoor C = !b\n..cCa@A..Bb*"
  expect shortened(text, "LLLLL RRRRRR") == "LLLL RRRRRR"
}

test "a self that has to move can stop in a door that stays open" {
  text = "steps 8\ndoor B = !a\ndoor C = !c\n.Ca@AB*\nc"
  expect shortened(text, "LLL RRR") == "LL RRR"
}

test "two selves that move only for each other both stop" {
  text = "steps 8\ndoor A = a b\ndoor C = !b\ndoor D = !a\n.C.a@A*\n    b\n    .\n    D\n    ."
  expect shortened(text, "LLLL DDDD RR") == "L D RR"
}

test "a self stops in a door once another that had to move has come to hold it" {
  rules = "door A = a b\ndoor B = !b\ndoor E = !a"
  text = "steps 8\n{rules}\n  d\n  c\n  .\nca@ABDE*\n  b\n  C\n  ."
  expect shortened(text, "UUU L.L DDD RRRRR") == "UUU L.L DD RRRRR"
}

// Three switches, three doors and two exits, around a start that's an exit too.
pub fn tiny_level(edit rng: Rng) -> Level {
  var cells = concat(["abcABC**"]), text = "steps 8\n"
  for door in "ABC".chars {
    rule = ["a", "!b", "!c", "a !b", "b !a", "b !c", "c !a", "!a !b"][rng.below(8)]
    text.add("door {door} = {rule}\n")
  }

  rng.shuffle(edit cells)
  ring = cells.utf8_lossy()

  // The door in the last row is out of reach, and sees to it that every switch is used.
  var map = level_file.parse(
    "door D = a b c\n{text}{ring[..3]}\n{ring[3..4]}@{ring[4..5]}\n{ring[5..]}\n#\nD"
  )
  map.rows[1][1] = :exit
  map
}

fn door_entries(map: Level, moves: Moves) -> Int {
  List.filled_by(moves.size, index => index).count(index => {
    moves[index] != :wait and tile_under(map, moves, index + 1) is :door(_)
  })
}

// The search's plans seldom get in each other's way, so this makes a winning plan by random
// changes, and favors those that go through doors.
pub fn wandering(edit rng: Rng, map: Level) -> List<Moves> {
  var found = List.filled(rng.between(3, 5), List<Move>())
  for _ in 0..200 {
    who = rng.below(found.size)
    var tried = copy found
    edit moves = tried[who]
    moves.truncate(rng.between(0, map.steps))
    for _ in 0..rng.between(0, map.steps - moves.size) {
      moves.push(Move.all[rng.below(5)])
      if tile_under(map, moves, moves.size) == :wall { _ = moves.pop() }
    }

    is_as_busy = door_entries(map, moves) >= door_entries(map, found[who])
    if is_as_busy and first_fault(map, tried) is none { found = tried }
  }

  found
}

// A self's moves up to its last work, less any waits at the end, with no thought for who's in the
// way.
fn stopped_at_work(map: Level, found: [Moves], who: Size) -> Moves {
  var kept = List<Move>()
  for tick in 0..=map.steps {
    is_at_work = found[who + 1..].any(later => {
      tile_under(map, later, tick) is :door(door)
        and map.doors[door].opened_by.any(
          held => tile_under(map, found[who], tick) == :switch(held)
        )
    })

    if is_at_work { kept = copy found[who].first_items(tick) }
  }

  while kept.last() == :wait { _ = kept.pop() }
  kept
}

test "a plan that wanders keeps its work, still wins and can't be cut any further" {
  set_time_limit(120s)
  var in_the_way = 0
  for seed in 0..5000 {
    var rng = random.new(seed)
    map = tiny_level(edit rng)
    found = wandering(edit rng, map)
    last = found.size - 1
    stopped = List.filled_by(last, who => stopped_at_work(map, found, who)) + [found[last]]
    short = shorten(map, found)
    expect first_fault(map, short) is none and short.size == found.size
    expect short[last] == found[last]
    if first_fault(map, stopped) is none { expect short == stopped } else { in_the_way += 1 }

    for who in 0..last {
      expect stopped[who].size <= short[who].size
      expect short[who] == found[who][..short[who].size] and short[who].last() != :wait
      for count in stopped[who].size..short[who].size {
        var shorter = copy short
        shorter[who].truncate(count)
        expect first_fault(map, shorter) is not none
      }
    }
  }

  expect in_the_way >= 50
}
