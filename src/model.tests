// A slow, plain solver, written from the rules in README.md. It has no masks, and shares no code
// with the real one: it moves all the selves at once, and keeps every arrangement that's legal.
import ./level { Level, Letter, Point }

// Says whether exactly this many selves can win.
pub fn can_win(map: Level, selves: Size) -> Bool {
  can_play(map, selves, (tick, points) => tick < map.steps or map.tile(points[selves - 1]) == :exit)
}

// Says whether the selves can see out the loop, standing only in ways that are allowed.
pub fn can_play(map: Level, selves: Size, is_allowed: fn(Int, [Point]) -> Bool) -> Bool {
  var arrangements = Set.of([List.filled(selves, map.start)])
  for tick in 1..=map.steps {
    // Moving one self at a time gives the same arrangements as moving them all, in less time.
    for who in 0..selves { arrangements = after_any_move(map, arrangements, who) }
    arrangements.retain(points => is_legal(map, points) and is_allowed(tick, points))
  }

  not arrangements.is_empty()
}

fn after_any_move(map: Level, arrangements: Set<List<Point>>, who: Size) -> Set<List<Point>> {
  var moved = Set<List<Point>>()
  for points in arrangements {
    for (rows, columns) in [(0, 0), (0, 1), (0, -1), (1, 0), (-1, 0)] {
      to = Point { row: points[who].row + rows, column: points[who].column + columns }
      if map.tile(to) == :wall { continue }
      var next = points
      next[who] = to
      moved.add(next)
    }
  }

  moved
}

// Each loop has the first few of the selves, and each loop has to be legal.
fn is_legal(map: Level, points: [Point]) -> Bool {
  for count in 1..=points.size {
    present = points[..count]
    for point in present {
      :door(door) = map.tile(point) else continue
      if not map.doors[door].opened_by.all(switch => is_held(map, present, switch)) { return false }
      if map.doors[door].shut_by.any(switch => is_held(map, present, switch)) { return false }
    }
  }

  true
}

fn is_held(map: Level, points: [Point], switch: Letter) -> Bool {
  points.any(point => map.tile(point) == :switch(switch))
}
