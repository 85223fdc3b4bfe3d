steps 30
door A = a
door B = !b a
door C = b
door D = !a
#CADb
#B#a#
*BD@#
