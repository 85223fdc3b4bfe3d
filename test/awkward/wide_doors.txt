steps 60
door A = a
door B = b d
door C = c a
door D = d
door E = e d
door F = f
door G = g f
door H = h
#############
#...E...F...#
#...E...F...#
#...#g..#...#
#DD#######GG#
#...#.@c#...#
#f..#...#h..#
#...#..a#...#
#CC##AA##HH##
#e..#...#...#
#...B...#*..#
#...B.bd#...#
#############
