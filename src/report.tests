import ./level_file

test "a plan isn't called the minimum while a smaller number is open" {
  map = level_file.parse("steps 20\na@A*")
  moves =
    ["L..........R", "", "..........RR"].map(word => plan.parse_moves(word) else panic("typo"))
  expect answer_text(map, Answer { verdict: :best_found(moves, 1), combinations: 1234 }) == """
    Solved with 3 selves. The effort ran out before 2 selves could be ruled out.
    Tried 1,234 combinations of runs.

    Moves
      self 1  L..........R
      self 2  .
      self 3  ..........RR

    Timeline
      tick    0    5    10
      self 1  .aaaaaaaaaaa.
      self 2  .............
      self 3  ...........A*
      door A  #___________#

    """
}
