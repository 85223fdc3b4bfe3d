steps 50
door A = a e !b !d !f
door B = e !b !c !f
door C = a !e !f
door D = !a !b !c !d !f !g
door F = c !a !b !f
af@gbe
ge#b#dcBeAFgaCdD*
#fdgda
