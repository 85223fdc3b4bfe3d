Solved with 6 selves, which is the minimum.

Moves
  self 1  DR
  self 2  UR.DD
  self 3  DRRRURRDLL.URR
  self 4  U.....UUURRRUR..DLUR
  self 5  DR..................UULUU
  self 6  U.....UUURRRURRRRUULLULLLLULL
