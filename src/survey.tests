import random
import /oracle/game { Game }
import /oracle/rewinds { Tally }
import /test/fixtures/drawn { Family }
import /test/fixtures/warrens
import ./level { Tile }
import ./level_file

test "the survey finds when each self could first pass each door" {
  // The features are the exit, a, b, A and B.
  on = Board.new(level_file.parse("steps 9\na.@A.b\n##B\n##*"))
  var search = Search.new(on)
  expect search.try_selves(on, 3, effort: 10_000) is :found(_)
  expect search.layers.map(layer => (layer.survey.closed[3], layer.survey.closed[4]))
    == [(10, 10), (2, 10), (2, 4)].map(((a, b)) => (ticks.before(a), ticks.before(b)))
}

// Surveys a board for this many selves, as a search does on its way to trying them.
fn surveyed(on: Board, selves: Size, crowd_limit: Size = max_crowds) -> Search {
  var search = Search.new(on, crowd_limit: crowd_limit, schedule: :search_alone)
  search.combiner.pacer.set_limit(1 << 40)
  var deduction = Deduction.new(selves)
  for _ in 0..selves {
    search.add_layer(on, edit deduction, Budget { limit: 1 << 40, each_probe: 200 })
  }

  search
}

test "the second solver agrees with what a survey says is out of reach" {
  set_time_limit(120s)
  var confirmed = 0
  for seed in 0..30 {
    map = level_file.parse(drawn.level([Family.labyrinth, :cramped, :small_warren][seed % 3], seed))
    on = Board.new(map)
    for rank, layer in surveyed(on, 5).layers {
      // One of the selves is somewhere at a tick that the survey rules out.
      var play = Game.new(map, rank + 1), visits = List<(Tile, Size)>()
      for index, feature in on.features {
        mask = layer.survey.unreached[index] | layer.survey.closed[index]
        ticks.for_each(mask, tick => visits.push((feature.tile, tick)))
      }

      play.require_any(visits)
      expect (seed, rank, play.play(max_conflicts: 20_000)) == (seed, rank, :no_plan)
      confirmed += visits.size
    }
  }

  expect confirmed > 10_000
}

fn audit_rewinds(
  edit tally: Tally,
  text: Str,
  selves: Size,
  seed: Int,
  crowd_limit: Size = max_crowds,
  questions: Int = 60,
) {
  var rng = random.new(seed)
  map = level_file.parse(text)
  on = Board.new(map)
  var search = surveyed(on, selves, crowd_limit)
  edit rewinder = search.combiner.rewinder else return
  tally.audit(edit rng, map, on, edit rewinder, selves, questions)
}

test "the second solver agrees with what surveyed rewinds rule out, for up to 8 selves" {
  set_time_limit(120s)
  var tally = Tally {}
  for seed in 0..42 {
    family = [Family.labyrinth, :cramped, :small_warren][seed % 3]
    audit_rewinds(edit tally, drawn.level(family, seed), 2 + seed % 7, seed)
  }

  expect tally.plausible > 1000 and tally.ruled_out > 300
}

test "the second solver agrees with what surveyed rewinds rule out, for 9 to 16 selves" {
  set_time_limit(120s)
  var tally = Tally {}
  for seed in 0..16 {
    var rng = random.new(seed)
    selves = 9 + seed % 8
    audit_rewinds(edit tally, warrens.warren(edit rng, selves - 1, 3 * selves), selves, seed)
  }

  expect tally.plausible > 400 and tally.ruled_out > 80
}

test "the second solver agrees with surveyed rewinds on new levels" (seed: u32) {
  set_time_limit(120s)
  var rng = random.new(seed), tally = Tally {}
  selves = rng.between(2, 6)
  audit_rewinds(
    edit tally,
    drawn.level(each(:cramped, :small_warren), seed),
    selves,
    seed,
    questions: 20,
  )
}

test "the second solver agrees with rewinds that keep running out of room for crowds" {
  set_time_limit(120s)
  var tally = Tally {}
  for seed in 0..16 {
    audit_rewinds(edit tally, drawn.level(:small_warren, seed), 3 + seed % 4, seed, 20 + 4 * seed)
  }

  expect tally.gave_up > 100 and tally.ruled_out > 50
}
