import random { Rng }
import /oracle/game
import /test/fixtures/cramped
import /test/fixtures/labyrinths
import ./level { Level }
import ./level_file
import ./model

// It has no survey to go on, so every rank might be anywhere.
fn finding(on: Board, demands: Demands, selves: Count, help: Help, stop: Stop? = none) -> Finding {
  var rewinder = unsurveyed(on)
  rewinder.rewind(demands, selves, stop, help, effort: 1 << 40).finding
}

fn unsurveyed(on: Board, ranks: Count = 4) -> Rewinder {
  var rewinder = Rewinder.of(on) else panic("the level doesn't fit")
  for _ in 0..ranks {
    rewinder.add_rank(List.filled(on.features.size, ticks.before(on.steps + 1)))
  }

  rewinder
}

fn escape(text: Str, selves: Count, help: Help, stop: Stop? = none) -> Finding {
  on = Board.new(level_file.parse(text))
  finding(on, Demands.escape(on), selves, help, stop)
}

test "it sees when one helper has no time to hold two switches" {
  map = "  a\nb.@A.B*"
  help = each(Help.all)
  expect escape("steps 5\n{map}", 2, help) == :plausible
  expect escape("steps 4\n{map}", 2, help) == :ruled_out
  expect escape("steps 4\n{map}", 3, help) == :plausible
}

test "only ranks show that two selves can't each open the other's way" {
  map = "steps 9\n*B@Ab\n  a"
  expect escape(map, 2, :from_anyone) == :plausible
  expect escape(map, 2, :from_earlier) == :ruled_out
}

test "a run that has begun too slowly is ruled out" {
  // The features are the exit, a and A.
  tick = each(1..9)
  expect escape("steps 9\na@A..*", 2, each(Help.all), Stop { feature: 2, tick })
    == if tick <= 6 { :plausible } else { :ruled_out }
}

test "it gives up when its effort runs out, and no later" {
  on = Board.new(level_file.parse("steps 9\nb.a@A.B*"))
  var rewinder = unsurveyed(on)
  effort = each(0..4)
  expect rewinder.rewind(Demands.escape(on), 2, none, each(Help.all), effort)
    == Report { finding: :gave_up, effort }
}

fn random_demands(edit rng: Rng, on: Board) -> Demands {
  var demands = Demands.nothing(on)
  for _ in 0..rng.between(1, 3) {
    demands.wanted[rng.below(on.first_door)] |= ticks.only(rng.between(on.steps / 2, on.steps))
  }

  for feature in on.first_unsafe..on.features.size {
    demands.barred[feature] = rng.next() & rng.next() & ~demands.wanted[feature]
  }

  demands
}

fn can_meet(map: Level, on: Board, demands: Demands, selves: Size) -> Bool {
  model.can_play(map, selves, (tick, points) => {
    for index, feature in on.features {
      is_there = points.any(point => map.tile(point) == feature.tile)
      broken = if is_there { demands.barred[index] } else { demands.wanted[index] }
      if ticks.has(broken, tick) { return false }
    }

    true
  })
}

test "it agrees with the plain solver, unless a self could be trapped after its last hold" {
  set_time_limit(120s)
  var possible = 0, impossible = 0
  for seed in 0..1500 {
    var rng = random.new(seed)
    map = level_file.parse(cramped.random_level(edit rng, max_cells: 10, max_steps: 10))
    on = Board.new(map)
    demands = random_demands(edit rng, on)
    selves = rng.between(2, 3)
    if can_meet(map, on, demands, selves) {
      for help in Help.all {
        expect (seed, finding(on, demands, selves, help)) == (seed, :plausible)
      }

      possible += 1
    } else if on.spots.all(spot => spot.can_step_to_safety) {
      expect (seed, finding(on, demands, selves, :from_earlier)) == (seed, :ruled_out)
      impossible += 1
    }
  }

  // The set has plenty of each kind.
  expect possible > 200 and impossible > 200
}

// Both are wrongly ruled out if a door that a self can't wait beside is tried only when it's woken.
test "it's not always best to go back through a door as soon as it can be done" {
  (text, selves, demands) = each(
    (
      "steps 12\ndoor B = !b\ndoor C = !a\naAbC\nB@.*",
      3,
      Demands { wanted: [4096, 528, 4096, 0, 0, 0], barred: [0, 64, 256, 64, 32, 272] },
    ),
    (
      "steps 12\ndoor A = !d\ndoor B = b !d\ndoor C = b\ndoor D = a b !d\nbB#aA\n.CdDA\n@aDb*",
      2,
      Demands { wanted: [0, 0, 1024, 528, 0, 0, 0, 0], barred: [0, 0, 0, 32, 16, 258, 132, 4676] },
    ),
  )

  map = level_file.parse(text)
  on = Board.new(map)
  expect can_meet(map, on, demands, selves)
  expect finding(on, demands, selves, each(Help.all)) == :plausible
}

fn change_one_tick(edit rng: Rng, on: Board, edit demands: Demands) {
  feature = rng.below(on.features.size)
  tick = ticks.only(rng.between(1, on.steps))
  if feature >= on.first_door {
    demands.barred[feature] ^= tick
  } else {
    demands.wanted[feature] = if rng.chance(0.4) { tick } else { 0 }
  }
}

test "what it keeps from one rewind to the next changes no finding" {
  set_time_limit(120s)
  var tally = [0; 3]
  for seed in 0..60 {
    var rng = random.new(seed)
    on = Board.new(level_file.parse(labyrinths.labyrinth(edit rng, room_count: 4, steps: 24)))
    var rewinder = unsurveyed(on), demands = Demands.nothing(on), stop: Stop? = none
    selves = rng.between(3, 4)
    help = Help.all[seed % 2]
    for _ in 0..80 {
      match rng.below(5) {
        0 => stop = Stop { feature: rng.below(on.features.size), tick: rng.between(1, on.steps) }
        1 => stop = none
        else => change_one_tick(edit rng, on, edit demands)
      }

      effort = if rng.chance(0.3) { rng.below(50) } else { 1 << 40 }
      found = rewinder.rewind(demands, selves, stop, help, effort).finding
      expect found is :gave_up or found == finding(on, demands, selves, help, stop)
      tally[Int(found)] += 1
    }
  }

  expect tally.all(count => count > 200)
}

test "it doesn't do its work again for the same question" {
  on = Board.new(level_file.parse("steps 12\ndoor C = a b\nb.a@A.B.C*"))
  var rewinder = unsurveyed(on)
  first = rewinder.rewind(Demands.escape(on), 2, none, :from_earlier, 1 << 40)
  again = rewinder.rewind(Demands.escape(on), 2, none, :from_earlier, 1 << 40)
  expect first.finding == :ruled_out and again.finding == :ruled_out
  expect again.effort <= first.effort / 4
}

test "it gives up at the real limit on crowds, and then makes room for the next question" {
  set_time_limit(120s)
  var rng = random.new(0)
  map = level_file.parse(labyrinths.labyrinth(edit rng, room_count: 9, steps: 60))
  expect game.opinion(map, 7, max_conflicts: 20_000) is :plan(_)

  // With no survey, twelve selves that keep their ranks have far too many ways to win.
  on = Board.new(map)
  var rewinder = unsurveyed(on, ranks: 12)
  expect rewinder.rewind(Demands.escape(on), 12, none, :from_earlier, 1 << 40).finding == :gave_up
  expect rewinder.crowds_kept() == max_crowds

  for selves in [1, 2] {
    expect rewinder.rewind(Demands.escape(on), selves, none, :from_earlier, 1 << 40).finding
      == :ruled_out
  }

  expect rewinder.crowds_kept() < 1000
}

fn Rewinder.crowds_kept(self) -> Int { @trails.sum(trail => trail.crowds.size()) }
