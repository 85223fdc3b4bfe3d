// What carries over from one length of loop to another. This is only for proofs, and is never
// built.
import ./level { Level, Steps, with_steps }
import ./plan { Moves }
import ./referee { are_too_few, is_held, is_legal_loop, may_stand, needs_every_self, tile_at, wins }

pub spec fn fits(plan: [Moves], steps: Int) -> Bool {
  every moves in plan { moves.size <= steps }
}

// Once every self has run out of moves, nothing changes until the clock resets.
pub proof fn wins_wherever_it_fits(level: Level, plan: [Moves], steps: Steps) {
  require wins(level, plan), fits(plan, steps)
  claim wins(with_steps(level, steps), plan)

  spec other = with_steps(level, steps)
  prove every newest in 0..plan.size {
    every who in 0..newest + 1 {
      every tick in 0..steps + 1 { may_stand(other, plan, newest, plan[who], tick) }
    }
  } by {
    may_still_stand(level, plan, steps, newest, who, tick)
  }
}

pub proof fn needs_every_self_wherever_it_fits(level: Level, plan: [Moves], steps: Steps) {
  require needs_every_self(level, plan), fits(plan, steps)
  claim needs_every_self(with_steps(level, steps), plan)

  spec other = with_steps(level, steps)

  // The plan carries over to the other loop, and any smaller one that won there would carry back.
  wins_wherever_it_fits(level, plan, steps)
  prove every who in 0..plan.size - 1 { not wins(other, plan.without(who)) } by {
    if wins(other, plan.without(who)) {
      wins_wherever_it_fits(other, plan.without(who), level.steps)
    }
  }
}

proof fn may_still_stand(
  level: Level,
  plan: [Moves],
  steps: Steps,
  newest: Int,
  who: Int,
  tick: Size,
) {
  require wins(level, plan), 0 <= who <= newest < plan.size
  claim may_stand(with_steps(level, steps), plan, newest, plan[who], tick)

  spec same = min(tick, level.steps)
  prove every moves in plan {
    tile_at(with_steps(level, steps), moves, tick) == tile_at(level, moves, same)
  }

  prove may_stand(level, plan, newest, plan[who], same)
}

pub proof fn too_few_for_shorter(level: Level, longer: Steps, shorter: Steps, selves: Int) {
  require are_too_few(with_steps(level, longer), selves), shorter <= longer
  claim are_too_few(with_steps(level, shorter), selves)

  prove every plan: List<Moves> {
    plan.size > selves or not wins(with_steps(level, shorter), plan)
  } by {
    if wins(with_steps(level, shorter), plan) {
      wins_wherever_it_fits(with_steps(level, shorter), plan, longer)
    }
  }
}
