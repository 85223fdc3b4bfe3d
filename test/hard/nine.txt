steps 56
door A = a b !c
door B = b !f a
door C = c d
door D = d
door E = e f
door F = f g d
door G = g !b
door H = h

#############
#...#...#...#
#...H...#...#
#..*#h..G...#
###########F#
#...#...#...#
#...D.ef#...#
#...#...E.g.#
##C##########
#..d#...Aa..#
#...B...#b..#
#...#..c#.@.#
#############
