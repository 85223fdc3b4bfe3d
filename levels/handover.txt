// One earlier self has time to hold both switches, one after the other.
steps 12

###########
#a..#...#.#
#.@.A...B*#
#..b#...#.#
###########
