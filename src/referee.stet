// The rules of the game, and a referee that replays a plan by them. It knows nothing of the
// solver's masks.
//
// Selves, and the loops that record them, count from 0 here. Loop n has the selves 0 to n.
import ./level { Letter, Level, Tile }
import ./plan { Moves, made, position }

pub type Fault =
  | too_many_moves(who: Size)
  | hits_wall(who: Size, tick: Size)
  // A door isn't open for the newest self.
  | locked_out(who: Size, tick: Size, door: Letter)
  // A door that was open for a self is shut on it in a later loop, by that loop's newest self.
  | paradox(who: Size, tick: Size, door: Letter, culprit: Size)
  | no_escape

// The tile that a self's first moves have brought it to.
pub spec fn tile_at(level: Level, moves: Moves, tick: Size) -> Tile {
  row = level.start.row + made(moves, tick, :down) - made(moves, tick, :up)
  column = level.start.column + made(moves, tick, :right) - made(moves, tick, :left)
  is_drawn = 0 <= row < level.rows.size and 0 <= column < level.rows[row].size
  if is_drawn { level.rows[row][column] } else { :wall }
}

pub spec fn is_held(level: Level, plan: [Moves], newest: Int, tick: Size, switch: Letter) -> Bool {
  any who in 0..plan.size {
    who <= newest and tile_at(level, plan[who], tick) == :switch(switch)
  }
}

pub spec fn is_open(level: Level, plan: [Moves], newest: Int, tick: Size, door: Letter) -> Bool {
  (every switch in level.doors[door].opened_by { is_held(level, plan, newest, tick, switch) })
    and (every switch in level.doors[door].shut_by {
      not is_held(level, plan, newest, tick, switch)
    })
}

// In this loop, no self is ever in a wall or in a door that isn't open.
pub spec fn is_legal_loop(level: Level, plan: [Moves], newest: Int) -> Bool {
  every who in 0..plan.size {
    every tick in 0..level.steps + 1 {
      if who <= newest { may_stand(level, plan, newest, plan[who], tick) }
    }
  }
}

pub spec fn may_stand(level: Level, plan: [Moves], newest: Int, moves: Moves, tick: Size) -> Bool {
  match tile_at(level, moves, tick) {
    :wall => false
    :door(door) => is_open(level, plan, newest, tick, door)
    :floor | :exit | :switch(_) => true
  }
}

pub spec fn wins(level: Level, plan: [Moves]) -> Bool {
  plan.size > 0
    and (every moves in plan { moves.size <= level.steps })
    and (every newest in 0..plan.size { is_legal_loop(level, plan, newest) })
    and tile_at(level, plan[plan.size - 1], level.steps) == :exit
}

// It wins, and wouldn't if any earlier self were deleted and the others' moves left as they are.
pub spec fn needs_every_self(level: Level, plan: [Moves]) -> Bool {
  wins(level, plan) and every who in 0..plan.size - 1 { not wins(level, plan.without(who)) }
}

// No plan with this many selves wins, and nor does one with fewer.
pub spec fn are_too_few(level: Level, selves: Int) -> Bool {
  every plan: List<Moves> { plan.size > selves or not wins(level, plan) }
}

pub spec fn is_impossible(level: Level) -> Bool {
  every plan: List<Moves> { not wins(level, plan) }
}

// The fault really happens, and every earlier loop is legal.
pub spec fn is_at_fault(level: Level, plan: [Moves], fault: Fault) -> Bool {
  match fault {
    :too_many_moves(who) =>
      who < plan.size and plan[who].size > level.steps and are_legal_before(level, plan, who)
    :hits_wall(who, tick) =>
      goes_wrong_first(level, plan, who, who, tick) and tile_at(level, plan[who], tick) == :wall
    :locked_out(who, tick, door) => goes_wrong_first(level, plan, who, who, tick)
      and tile_at(level, plan[who], tick) == :door(door)
    :paradox(who, tick, door, culprit) => who < culprit
      and goes_wrong_first(level, plan, culprit, who, tick)
      and tile_at(level, plan[who], tick) == :door(door)
      and tile_at(level, plan[culprit], tick) is :switch(switch)
      and level.doors[door].shut_by.has(switch)
    :no_escape => are_legal_before(level, plan, plan.size)
      and (plan.size == 0 or tile_at(level, plan[plan.size - 1], level.steps) != :exit)
  }
}

spec fn are_legal_before(level: Level, plan: [Moves], newest: Int) -> Bool {
  every earlier in 0..min(newest, plan.size) {
    plan[earlier].size <= level.steps and is_legal_loop(level, plan, earlier)
  }
}

// This self is where it can't be, and nothing has gone wrong in an earlier loop or at an earlier
// tick of this one.
spec fn goes_wrong_first(level: Level, plan: [Moves], newest: Int, who: Int, tick: Size) -> Bool {
  0 <= who <= newest < plan.size
    and tick <= level.steps
    and not may_stand(level, plan, newest, plan[who], tick)
    and are_legal_before(level, plan, newest)
    and every earlier in 0..tick {
      every other in 0..newest + 1 { may_stand(level, plan, newest, plan[other], earlier) }
    }
}

// Plays the loops in order, and returns the first thing that goes wrong.
pub fn first_fault(level: Level, plan: [Moves]) -> Fault? {
  claim (result is none) == wins(level, plan)
  claim if result is some(fault) { is_at_fault(level, plan, fault) }

  for newest in 0..plan.size {
    if plan[newest].size > level.steps { return :too_many_moves(newest) }
    if fault_in_loop(level, plan, newest) is some(fault) { return fault }
  }

  last = plan.last() else return :no_escape
  if tile_under(level, last, level.steps) == :exit { none } else { :no_escape }
}

fn fault_in_loop(level: Level, plan: [Moves], newest: Size) -> Fault? {
  require newest < plan.size
  claim (result is none) == is_legal_loop(level, plan, newest)
  claim if result is some(fault) and are_legal_before(level, plan, newest) {
    is_at_fault(level, plan, fault)
  }

  for tick in 0..level.steps + 1 {
    invariant every earlier in 0..tick {
      every other in 0..newest + 1 { may_stand(level, plan, newest, plan[other], earlier) }
    }

    for who in 0..newest + 1 {
      invariant every other in 0..who { may_stand(level, plan, newest, plan[other], tick) }

      prove if who < newest and are_legal_before(level, plan, newest) {
        is_legal_loop(level, plan, newest - 1)
          and may_stand(level, plan, newest - 1, plan[who], tick)
      }

      match tile_under(level, plan[who], tick) {
        :wall => return :hits_wall(who, tick)
        :door(door) if not door_is_open(level, plan, newest, tick, door) => {
          if who == newest { return :locked_out(who, tick, door) }
          return :paradox(who, tick, door, newest)
        }
        else => {}
      }
    }
  }

  none
}

pub fn door_is_open(level: Level, plan: [Moves], newest: Size, tick: Size, door: Letter) -> Bool {
  require newest < plan.size
  claim result == is_open(level, plan, newest, tick, door)

  level.doors[door].opened_by.all(switch => someone_holds(level, plan, newest, tick, switch))
    and not level.doors[door].shut_by.any(
      switch => someone_holds(level, plan, newest, tick, switch)
    )
}

fn someone_holds(level: Level, plan: [Moves], newest: Size, tick: Size, switch: Letter) -> Bool {
  require newest < plan.size
  claim result == is_held(level, plan, newest, tick, switch)

  for who in 0..newest + 1 {
    if tile_under(level, plan[who], tick) == :switch(switch) { return true }
  }

  false
}

pub fn tile_under(level: Level, moves: Moves, tick: Size) -> Tile {
  claim result == tile_at(level, moves, tick)

  level.tile(position(level.start, moves, tick))
}

// No self of a winning plan is ever in a door while any self, earlier or later, shuts it.
pub proof fn nobody_is_crushed(level: Level, plan: [Moves], victim: Size, other: Size, tick: Size) {
  require wins(level, plan), victim < plan.size, other < plan.size, tick <= level.steps
  claim if tile_at(level, plan[victim], tick) is :door(door)
      and tile_at(level, plan[other], tick) is :switch(switch) {
    not level.doors[door].shut_by.has(switch)
  }
}

// Whoever opens a door for a self of a winning plan was recorded before that self.
pub proof fn no_help_from_the_future(level: Level, plan: [Moves], who: Size, tick: Size) {
  require wins(level, plan), who < plan.size, tick <= level.steps
  claim if tile_at(level, plan[who], tick) is :door(door) {
    every switch in level.doors[door].opened_by {
      any earlier in 0..who { tile_at(level, plan[earlier], tick) == :switch(switch) }
    }
  }

  prove is_legal_loop(level, plan, who)
}
