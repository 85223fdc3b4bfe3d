steps 51
door A = a b
door B = b !g
door C = c a d
door D = d
door E = e !g !c
door F = f !g !d
door G = g d
door H = h a

#############
#...#...#*..#
#...#...H...#
#...G...#...#
##F##########
#..h#a..#...#
#...#.b.A...#
#...#@..#...#
##E#######B##
#.g.#...#.d.#
#...D..f#c..#
#e..#...C...#
#############
