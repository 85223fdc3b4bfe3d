steps 34
door A = a !f c
door B = b c a
door C = c b
door D = d !b f
door E = e
door F = f
door G = g

#############
#...#...#..e#
#...F...#...#
#...#.g.E...#
###G#####D###
#...#####.d.#
#...#####...#
#.*.#####..f#
#########C###
#@..#...B...#
#..cAb..#...#
#.a.#...#...#
#############
