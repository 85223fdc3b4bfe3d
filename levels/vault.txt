// Six doors, some of which are shut by the switches that open others.
steps 44
door B = b !e
door C = a c
door D = d !g
door E = e !b
door F = f d

#################
#a..#..c#...#..e#
#.@.A...B.g.C...#
#..b#...#..d#...#
##########D###E##
      #*F...#..f#
      ###########
