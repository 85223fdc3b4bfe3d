Solved with 8 selves, which is the minimum.

Moves
  self 1  DRR
  self 2  DRR..DL..........UR
  self 3  DDR..URRR...U...DUDU
  self 4  DRRRRURRRRUUUURDD.....RUD
  self 5  DRR.RRURRRRUURRUUL
  self 6  DRRRRURRRRUUUUUUUURR
  self 7  DDR......URRRURRRRUUUUUULLL
  self 8  DRRRRURRRRUUUUUU...LLULLLLDDDDDL
