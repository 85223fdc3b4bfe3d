Solved with 7 selves, which is the minimum.

Moves
  self 1  UR
  self 2  UU.....................DR.UL
  self 3  UR..RRRDRDDDLU........RD....U
  self 4  UU..DRRRRDRDDD...UD...LURUUULLLULL
  self 5  URRRRDRDDDDLLLULLLLDLLUU....RDDL
  self 6  UU..DR..RRRDRDDD.UDDL.LLU.LLLLULUUUUR
  self 7  URRRRDRDDDDLLLULLLLULUUUUUURRRURR...RRU
