steps 63
a.b.c.d.e.f
...........
g.h........
...........
...........
.....@.....ABCDEFGH*
...........
...........
...........
...........
...........
