steps 49
door A = a f
door B = b
door C = c
door D = d !g
door E = e
door F = f
door G = g f d

#############
#*..#...#...#
#...G...#...#
#...#...F...#
#########E###
#...#.d.D...#
#...Ce..#...#
#.g.#...#...#
##B##########
#..a#...#####
#.@.#..b#####
#..fAc..#####
#############
