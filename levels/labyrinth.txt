// Nine rooms and eight doors, in the shortest loop that has a plan.
steps 36
door A = a !d !h
door B = b !a
door C = c b !d
door D = d !b
door E = e d
door F = f !a d
door G = g a e
door H = h a f

#############
#..cAd..#...#
#@.b#...#..*#
#a..#...#...#
#######B##H##
#...C...#...#
#f..#...#...#
#...#...#...#
##D######G###
#...E...F...#
#.e.#.g.#...#
#...#...#h..#
#############
