Solved with 9 selves, which is the minimum.

Moves
  self 1  U....LU..D.U...DU.......DU
  self 2  UUL.....DU
  self 3  U..LULLDLLLLU
  self 4  UUL..DU..LLDDUDUDU.DULL.LLU
  self 5  UULLLDLLLLULUUURRRR......R
  self 6  U...LU....LLDLLLLULUUURRRR.RUD
  self 7  U..LULLDLLLLU..LUUURRRRRDRRR
  self 8  UUL.LLDLLLLU.LUUURRRRRDRRUURRUULLLLLL
  self 9  UULLLDLLLLULUUURRRDRRRRUURRUULLLLULLLLD
