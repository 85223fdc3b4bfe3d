import ./level_file

fn board_of(text: Str) -> Board { Board.new(level_file.parse(text)) }

// Switch a only opens, b opens one door and shuts another, and z's door is walled off.
const airlock = "steps 9\ndoor C = a !b\n@zab\nBC.*#Z"

test "features are sorted by kind, and know what they need and what they clash with" {
  board = board_of(airlock)
  expect board.features.map(feature => feature.tile)
    == [:exit, :switch(0), :switch(1), :door(1), :door(2)]
  expect board.first_unsafe == 2 and board.first_door == 3
  expect board.features.map(feature => feature.opened_by) == [[], [], [], [2], [1]]
  expect board.features.map(feature => feature.clashes) == [[], [], [4], [4], [2, 3]]
}

test "a door that's out of reach doesn't make its switch unsafe" {
  expect board_of("steps 3\ndoor B = !b\n*@b...B").features.size == 1
}

fn from(first: Int) -> Ticks { ~ticks.before(first) }

// Lists the gap to every spot, with 0 for one that has no link.
fn gaps(board: Board, links: [Link]) -> List<Ticks> {
  var all = List.filled(board.spots.size, u64(0))
  for link in links { all[link.spot] = link.gap }
  all
}

test "a gap can be stretched only by waiting on a safe cell" {
  board = board_of(airlock)
  expect gaps(board, board.links_from_start()) == [from(4), from(2), from(3), from(1), from(2)]

  // From C: the exit, a, b, B and C itself. The safe way to B is the long way round.
  step = ticks.only(1)
  expect gaps(board, board.links_from(4)) == [from(2), from(2), from(3), step | from(3), from(1)]
}

test "a self between two doors has nowhere to wait" {
  board = board_of("steps 9\na@AAA*")
  expect gaps(board, board.links_from(3)) == [0, 0, 0b10, 0b10, 0b10]
  expect not board.can_retire(3, 8) and board.can_retire(3, 9) and board.can_retire(4, 8)
}

test "a run's moves touch unsafe features only when it says so" {
  board = board_of(airlock)
  expect board.moves_for([0, 0, 0, 0, 0]) == plan.parse_moves("")
  expect board.moves_for([0, ticks.only(5), 0, 0, 0]) == plan.parse_moves("RR")
  expect board.moves_for([0, 0, ticks.only(5), 0, 0]) == plan.parse_moves("RR..RD")
  expect board.moves_for([ticks.only(9), 0, 0, 0b10, 0b100]) == plan.parse_moves("DRRR")
  expect board.moves_for([0, 0, ticks.only(2), 0, 0]) is none
}

test "a distance is between the nearest spots, through any doors" {
  expect board_of("steps 9\na@AA..a.*").distances_from(2) == [5, 2, 0]
  expect board_of("steps 9\na#@A*").distances_from(2) == [1, too_far, 0]
}

test "an exit is a spot only if it's the nearest to the start, a switch or a door" {
  board = board_of("steps 20\n**@..a.**A***")
  expect board.features[exit].spots_in(board.spots)
      .map(spot => spot.cell - board.grid.start)
      .sorted()
    == [-1, 5, 6]
}

test "floor is needed only on the way between spots, or to step off one that isn't safe" {
  expect board_of("steps 9\n.....\n@...*\n.....").needed_cells().size == 5
  expect board_of("steps 9\ndoor A = !a\n*@AAa..").needed_cells().size == 6
}

test "the straightest run makes its holds, and only the other stops that they need" {
  // The features are the exit, a and A.
  board = board_of("steps 6\n*@Aa")
  expect board.straightest_run([0, 0b10_0000, 0], open: [0, 0, 0b111_0100])
    == [0, 0b111_1000, 0b100]
}
