// The two doors of the airlock are never open together, and the way out needs two selves inside.
steps 24
door A = a !b
door B = b !a
door C = c d

###############
#a..#...#..c#.#
#.@.A...B...C*#
#..b#...#..d#.#
###############
