steps 51
door A = a b c
door B = b
door C = c !d
door D = d !c f
door E = e
door F = f !a !d
door G = g !f h
door H = h !a !d

*************
*************
#.###########
#*..#...#...#
#...H...#...#
#...#...G..h#
##########F##
#...Aac.#...#
#...#@..#g..#
#...#b..#...#
##B########E#
#...C...#...#
#...#...#...#
#e..#df.D...#
#############
