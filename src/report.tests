import ./level_file

test "a plan isn't called the minimum while a smaller number is open" {
  map = level_file.parse("steps 20\na@A*")
  moves =
    ["L..........R", "", "..........RR"].map(word => plan.parse_moves(word) else panic("typo"))
  expect answer_text(map, Answer { verdict: :best_found(moves, 1), combinations: 1234 }) == """
    Solved with 3 selves. The effort ran out before 2 selves could be ruled out.
    Tried 1,234 combinations of runs.

    Moves
      self 1  L..........R
      self 2  .
      self 3  ..........RR

    Timeline
      tick    0    5    10
      self 1  .aaaaaaaaaaa.
      self 2  .............
      self 3  ...........A*
      door A  #___________#

    """
}

test "a row that isn't settled gives what's known" {
  moves: List<Moves> = List.filled(6, [:right])
  rows = [
    Row { first: 1, last: 1, verdict: :undecided(3) },
    Row { first: 2, last: 9, verdict: :undecided(0) },
    Row { first: 10, last: 10, verdict: :best_found(moves, 3) },
    Row { first: 11, last: 63, verdict: :best_found(copy moves[..2], 0) },
  ]

  expect table_text(rows, 10) == """
    1 step: 4 or more selves, if any, not settled
    2 to 9 steps: 1 or more selves, if any, not settled
    10 steps: 4 to 6 selves, not settled (this level has 10)
    11 to 63 steps: 1 to 2 selves, not settled

    """
}

test "a row that isn't settled still has its plan printed" {
  rows = [
    Row { first: 1, last: 2, verdict: :undecided(0) },
    Row { first: 3, last: 63, verdict: :best_found([[], [:right, :wait, :up]], 0) },
  ]

  expect plans_text(rows) == "\nMoves for 3 steps\n  self 1  .\n  self 2  R.U\n"
}
