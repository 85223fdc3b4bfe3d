import ./level_file

fn rooms_of(text: Str) -> Rooms {
  Rooms.of(Board.new(level_file.parse(text))) else panic("the level doesn't fit")
}

fn Rooms.post(self, feature: Size, which: Size = 0) -> Post { @posts[@posts_of[feature][which]] }

// Counts the ticks back from a self on one post until it could have been on another.
fn Rooms.ticks_between(self, from: Post, to: Post, barred: Features = 0) -> Int? {
  var place = from.before
  for count in 1..64 {
    if to.is_in(place) { return count }
    place = @idle(place, barred).before
  }

  none
}

test "doors cut a map into rooms, with an empty one between two that touch" {
  expect rooms_of("steps 9\na@A.A*").all.size == start_room + 3
  expect rooms_of("steps 9\na@AA*").all.size == start_room + 3
  expect rooms_of("steps 9\na@A*\n....").all.size == start_room + 1
}

test "a self goes around an unsafe switch only while it's barred" {
  // The features are the exit, a, b and A.
  rooms = rooms_of("steps 9\ndoor A = a !b\nab*A\n.@.")
  expect rooms.ticks_between(rooms.post(0), rooms.post(1)) == 2
  expect rooms.ticks_between(rooms.post(0), rooms.post(1), barred: 0b100) == 4
}

test "a self with nothing to do stays in its room" {
  rooms = rooms_of("steps 9\na@A*")
  expect rooms.ticks_between(rooms.post(0), rooms.post(1)) is none
}

test "a walk that's too long for its lane is taken to be quicker" {
  rooms = rooms_of("steps 63\nAa@{".".repeat(40)}*")
  expect rooms.ticks_between(rooms.post(0), rooms.post(1)) == lane_bits / 4 - 1
}

test "a self can duck into a door from an unsafe switch, but needn't from the floor" {
  rooms = rooms_of("steps 9\ndoor A = a !b\na@Ab*")
  expect rooms.post(3, 0).ways_in.map(way => room_of(rooms.posts[way].here)) == [start_room + 1]
  expect rooms.post(3, 1).ways_in.map(way => room_of(rooms.posts[way].here))
    == [start_room, start_room + 1]
}

test "a board with too many posts or rooms isn't cut up" {
  doors = "{"A".repeat(15)}\n".repeat(15)
  text = each("steps 63\n{"a".repeat(30)}@A*", "steps 63\na@*\n{doors}")
  expect Rooms.of(Board.new(level_file.parse(text))) is none
}

test "an idle self wakes a door just as it could first be in it, or on its switch" {
  // The features are the exit, a and A.
  rooms = rooms_of("steps 9\n.A.a@*")
  var place = rooms.post(0).before, woken = List<Doors>()
  for _ in 0..5 {
    idle = rooms.idle(place, barred: 0)
    place = idle.before
    woken.push(idle.wakes)
  }

  expect woken == [1, 0, 1, 0, 0] and rooms.always_awake == 0
}

test "a door that a self can't wait beside is always awake" {
  expect rooms_of("steps 9\ndoor A = a !b\na@Ab*").always_awake == 1
}
