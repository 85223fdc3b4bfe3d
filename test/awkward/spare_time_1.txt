steps 30
door A = c b
door B = c b
door C = !b !c !a
door D = b
########
#@cabA.#
####B#C#
#....D*#
########
