steps 60
door A = a !b
door B = b !f
door C = c !d
door D = d
door E = e c a
door F = f
door G = g !e c

#############
#c.a#...#...#
#@..#...#.e.#
#...#...D...#
##A##C#####E#
#...#...#...#
#b.dB...#...#
#...#...#..f#
###########F#
#####*..G...#
#####...#...#
#####...#..g#
#############
