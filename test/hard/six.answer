Solved with 6 selves, which is the minimum.

Moves
  self 1  URR.....LLRRLL....RR..LL....RR.....LL
  self 2  DRDDD.LUR..UUUUR..DDLDDDLR.....RULUUUURLL
  self 3  URRDDL.DDD...RU........DRRUUURRRRU....RU
  self 4  DRDDDRRRUUURRRRU.RDR..................DDDD
  self 5  DRDDDRRRUUURRRRRRDDD.DU.................DDDDD
  self 6  DRDDDRRRUUURRRRRRDDDDDDLL...................LLLL
