steps 30
door A = !a
door B = a
door C = !b
door D = b
*D#
#bB
#Ca
#@A
