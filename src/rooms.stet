// A board cut up at its doors, so that one word can say where a self could have been.
//
// A *room* is a connected patch of cells that aren't doors. Two door cells that touch have a room
// with no cells between them. A room's *posts* are the spots that are in it or beside it, and the
// start if that's there.
import ./board { Board, Link }
import ./grid { Cell }
import ./ticks { Ticks }

// The top byte is a room, and the rest has a lane for each of the room's posts. Bit n of a lane
// says that the self could have been on that post n ticks ago, with only safe cells since. A lane's
// top bit stands for all longer times too, so a walk that doesn't fit is taken to be quicker.
pub type Whereabouts = u64

const lane_bits = 56
pub const lanes: Whereabouts = (1 << lane_bits) - 1

// A lane needs one bit for now, and one for earlier.
const max_posts = lane_bits / 2
const max_rooms = 256

// Two rooms aren't on the map. A self is `gone` if its past is already settled, and is `anywhere`
// if nothing has been asked of it yet.
pub const gone: Whereabouts = lanes
pub const anywhere: Whereabouts = (1 << lane_bits) | lanes
pub const start_room = 2

pub inline fn room_of(place: Whereabouts) -> Size { Int(place >> lane_bits) }

// A set of features, with a bit for each.
pub type Features = u64

// A set of doors, with a bit for each. A door is *woken* by anything that may let a self be in it
// one tick earlier, though it couldn't be in it now.
pub type Doors = u32

pub data Post {
  feature: Size,
  opened_by: Features,
  clashes: Features,
  // The doors that need a self on this feature, and those that it gets in the way of.
  serves: Doors,
  hinders: Doors,
  // The doors that are woken by a self that's on the post.
  wakes: Doors = 0,
  // The room, and the lowest bit of the post's lane.
  here: Whereabouts,
  // Where a self that's on the post could have been a tick before, within the room.
  before: Whereabouts,
  // For a door, its post in each room that a self could usefully have come from.
  ways_in: List<u16> = [],
}

pub inline fn Post.is_in(self, place: Whereabouts) -> Bool {
  (place & (~lanes | @here) == @here) | (place == anywhere)
}

pub data Room {
  // The bits that stay set as the clock runs back.
  lasting: Whereabouts = u64.max_value(),
  // The lowest bits of the lanes of all its posts, of its doors, of its unsafe switches and of the
  // start.
  posts: Whereabouts = 0,
  doors: Whereabouts = 0,
  unsafe_switches: Whereabouts = 0,
  start: Whereabouts = 0,
  // For the lowest bit of a lane, the index of its post.
  post_at: [u16; 64] = [0; 64],
}

pub type Rooms {
  pub readonly all: List<Room>,
  pub readonly posts: List<Post>,
  // For each feature, the indexes of its posts.
  pub readonly posts_of: List<List<u16>>,
  // For each feature, the doors that need a self on it.
  pub readonly served_by: List<Doors>,
  // The doors that a self can't wait beside, so that sooner isn't always better.
  pub readonly always_awake: Doors = 0,
}

// Returns none if there are too many rooms, or too many posts in one, to fit in a word.
pub fn Rooms.of(on: Board) -> Rooms? {
  sides = try find_sides(on)
  var rooms = Rooms {
    all: List.filled(start_room, Room {}),
    posts: [],
    posts_of: List.filled(on.features.size, List<u16>()),
    served_by: List.filled_by(on.features.size, feature => doors_served_by(on, feature)),
  }

  for members in sides { rooms.add_room(on, members) }

  by_post = sides.flat_map(members => members)
  for index, side in by_post {
    if side.spot < on.first_door_spot() { continue }
    for other in rooms.posts_of[on.spots[side.spot].feature] {
      if by_post[other].spot == side.spot and (other != index or not side.is_one_safe_cell) {
        rooms.posts[index].ways_in.push(other)
      }
    }
  }

  for index, side in by_post {
    rooms.find_wakes(index, side.spot >= on.first_door_spot() and not is_plain(sides, side.spot))
  }

  rooms
}

// A plain door touches one safe cell on each side, and is the only way between any two of its
// rooms. Going through it and straight back is no better than waiting.
fn is_plain(sides: [List<Side>], door: Size) -> Bool {
  var others = List<Size>()
  for members in sides {
    if not members.any(side => side.spot == door) { continue }
    for side in members {
      if side.spot == door and not side.is_one_safe_cell { return false }
      if side.spot != door and others.has(side.spot) { return false }
      others.push(side.spot)
    }
  }

  true
}

fn doors_served_by(on: Board, feature: Size) -> Doors {
  var doors: Doors = 0
  for door in on.first_door..on.features.size {
    if door == feature or on.features[door].opened_by.has(feature) {
      doors |= u32(1) << (door - on.first_door)
    }
  }

  doors
}

fn Rooms.find_wakes(edit self, index: Size, wakes_itself: Bool) {
  Post { here, before, serves, hinders, .. } = @posts[index]
  room = @all[room_of(here)]
  if here & room.doors != 0 and before & ~wind_back(before, room.lasting) != 0 {
    @always_awake |= serves
  }

  nearby = if wakes_itself { before } else { before & ~here }
  wakes = hinders | @doors_served(room, nearby)
  @posts[index].wakes = wakes
}

inline fn Rooms.doors_served(self, room: Room, place: Whereabouts) -> Doors {
  var doors: Doors = 0, rest = place & room.posts
  while rest != 0 {
    doors |= @first_post(room, rest).serves
    rest &= rest - 1
  }

  doors
}

// Returns the post whose lane begins at the lowest of these bits.
pub inline fn Rooms.first_post(self, room: Room, bits: Whereabouts) -> read Post {
  require bits != 0

  @posts[room.post_at[bits.trailing_zeros()]]
}

// A self is exposed if it gains by crossing an unsafe switch, which the other selves may yet bar.
pub data Idle { before: Whereabouts, wakes: Doors, is_exposed: Bool }

// Winds the clock back one tick for a self that has nothing to do. It may be crossing any unsafe
// switch that isn't barred, but it isn't in a door.
pub inline fn Rooms.idle(self, place: Whereabouts, barred: Features) -> Idle {
  room = @all[room_of(place)]
  safely = wind_back(place, room.lasting)
  var before = safely, wakes: Doors = 0
  var underfoot = place & room.unsafe_switches
  while underfoot != 0 {
    post = @first_post(room, underfoot)
    gain = (post.before & ~safely) * ((~barred >> post.feature) & 1)
    before |= gain
    wakes |= post.hinders * u32(gain != 0)
    underfoot &= underfoot - 1
  }

  wakes |= @doors_served(room, before & ~place)
  Idle { before, wakes, is_exposed: before != safely }
}

// Says whether a self could have come from the start by this tick, on safe cells alone.
pub inline fn Rooms.is_clear_to_start(self, place: Whereabouts, tick: Int) -> Bool {
  if room_of(place) != start_room { return room_of(place) < start_room }

  // The start's lane is the last.
  ((place & lanes) >> @all[start_room].start.trailing_zeros()).trailing_zeros() <= tick
}

inline fn wind_back(place: Whereabouts, lasting: Whereabouts) -> Whereabouts {
  ((place >> 1) & ~lasting) | (place & lasting)
}

// A spot as it's seen from one room. If all that a door touches there is one safe cell, a self has
// no reason to step into it and back out, or to wait in it.
type Side { spot: Size, is_one_safe_cell: Bool }

// Lists the spots of each room, beginning with the start's.
fn find_sides(on: Board) -> List<List<Side>>? {
  var labels = List.filled<u8?>(on.grid.tiles.size, none), sides: List<List<Side>> = [[]]
  flood(on, edit labels, on.grid.start, 0)
  for spot, place in on.spots {
    is_door = place.feature >= on.first_door
    touched: List<Cell> = if is_door { on.grid.around(place.cell) } else { [place.cell] }
    for cell in touched {
      if start_room + sides.size == max_rooms { return none }

      if on.grid.tiles[cell] is :door(_) {
        if on.spots[..spot].find_where(other => other.cell == cell) is some(other) {
          sides.push([other, spot].map(end => Side { spot: end, is_one_safe_cell: false }))
        }

        continue
      }

      label = labels[cell] else u8(sides.size)
      if label == sides.size {
        flood(on, edit labels, cell, label)
        sides.push([])
      }

      edit members = sides[label]
      if members.last()?.spot == spot {
        members[members.size - 1].is_one_safe_cell = false
      } else {
        members.push(Side { spot, is_one_safe_cell: on.is_safe[cell] })
        if members.size == max_posts { return none }
      }
    }
  }

  sides
}

fn flood(on: Board, edit labels: [u8?], from: Cell, label: u8) {
  var pending: List<Cell> = [from]
  labels[from] = label
  while pending.pop() is some(cell) {
    for next in on.grid.neighbors(cell) {
      if labels[next] is not none or on.grid.tiles[next] is :wall | :door(_) { continue }
      labels[next] = label
      pending.push(next)
    }
  }
}

fn Rooms.add_room(edit self, on: Board, members: [Side]) {
  tag = u64(@all.size) << lane_bits
  has_start = @all.size == start_room
  lane_count = members.size + Int(has_start)
  width = lane_bits / lane_count

  var room = Room { lasting: ~ticks.before(lane_count * width) }
  for lane in 0..lane_count { room.lasting |= u64(1) << (lane * width + width - 1) }
  if has_start { room.start = u64(1) << (members.size * width) }

  for lane, side in members {
    var reach = tag
    for other, to in members {
      reach |= lane_for(on.links_from(side.spot), to.spot, width) << (other * width)
    }

    // A gap is the same in both directions.
    reach |= lane_for(on.links_from_start(), side.spot, width) * room.start

    feature = on.spots[side.spot].feature
    bit = u64(1) << (lane * width)
    room.posts |= bit
    if feature >= on.first_door {
      room.doors |= bit
    } else if feature >= on.first_unsafe {
      room.unsafe_switches |= bit
    }

    room.post_at[lane * width] = u16(@posts.size)
    @posts_of[feature].push(u16(@posts.size))
    var hinders: Doors = 0
    for other in on.features[feature].clashes { hinders |= @served_by[other] }
    @posts.push(Post {
      feature,
      serves: @served_by[feature],
      hinders,
      opened_by: set_of(on.features[feature].opened_by),
      clashes: set_of(on.features[feature].clashes),
      here: tag | bit,
      before: wind_back(reach, room.lasting),
    })
  }

  @all.push(room)
}

// Cuts the gap to a spot down to the width of a lane.
fn lane_for(links: [Link], spot: Size, width: Int) -> u64 {
  gap: Ticks = links.first_where(link => link.spot == spot)?.gap else 0
  (gap & ticks.before(width)) | if gap >> width != 0 { ticks.only(width - 1) } else { 0 }
}

fn set_of(features: [Size]) -> Features {
  var set: Features = 0
  for feature in features { set |= u64(1) << feature }
  set
}
