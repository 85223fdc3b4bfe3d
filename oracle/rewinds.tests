// Asks the second solver about what a rewind rules out.
//
// One rewinder gets a long series of questions, each a small change from the last, as it does in a
// search. They get harder while it finds them plausible and easier once it doesn't, so that they
// stay near the line between the two.
import random { Rng }
import /src/board { Board }
import /src/crowd { Count }
import /src/demands { Demands }
import /src/level { Level }
import /src/rewind { Help, Rewinder }
import /src/runs { Stop }
import /src/ticks
import ./game { Game }

const effort = 20_000
const max_conflicts = 20_000

// The second solver has agreed with each one that's counted as ruled out.
pub data Tally { plausible: Int = 0, gave_up: Int = 0, ruled_out: Int = 0 }

type Question { demands: Demands, stop: Stop? }

pub fn Tally.audit(
  edit self,
  edit rng: Rng,
  map: Level,
  on: Board,
  edit rewinder: Rewinder,
  selves: Count,
  questions: Int,
) {
  help = Help.all[rng.below(2)]
  var easy = Question { demands: Demands.nothing(on), stop: none }
  for _ in 0..questions {
    question = changed(edit rng, on, easy)
    match rewinder.rewind(question.demands, selves, question.stop, help, effort).finding {
      :plausible => {
        @plausible += 1
        easy = question
      }
      :gave_up => @gave_up += 1
      :ruled_out => {
        expect opinion(map, on, question, selves) is :no_plan
        @ruled_out += 1
      }
    }
  }
}

fn changed(edit rng: Rng, on: Board, take question: Question) -> Question {
  edit demands = question.demands
  feature = rng.below(on.features.size)
  tick = rng.between(1, on.steps)
  if rng.chance(0.15) {
    question.stop = if rng.chance(0.3) { none } else { Stop { feature, tick } }
  } else if feature >= on.first_door or (feature >= on.first_unsafe and rng.chance(0.4)) {
    demands.barred[feature] |= ticks.near(tick, u8(rng.between(1, 4))) & ~ticks.only(0)
  } else if demands.wanted[feature] == 0 or rng.chance(0.2) {
    demands.wanted[feature] |= ticks.only(max(tick, rng.between(1, on.steps)))
  } else {
    demands.wanted[feature] = (demands.wanted[feature] >> rng.between(1, 2)) & ~ticks.only(0)
  }

  question
}

// Up to its stop, the last self's run is already accounted for, so the demands are on the others.
fn opinion(map: Level, on: Board, question: Question, selves: Size) -> game.Opinion {
  var play = Game.new(map, selves)
  if question.stop is some(stop) {
    play.require_on(on.features[stop.feature].tile, stop.tick, selves - 1, selves)
  }

  for index, feature in on.features {
    for tick in 0..=on.steps {
      end = if question.stop is some(stop) and tick <= stop.tick { selves - 1 } else { selves }
      if ticks.has(question.demands.wanted[index], tick) {
        play.require_on(feature.tile, tick, 0, end)
      }

      if ticks.has(question.demands.barred[index], tick) {
        play.forbid_on(feature.tile, tick, 0, end)
      }
    }
  }

  play.play(max_conflicts)
}
