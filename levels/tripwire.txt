// The way out crosses plate b, which shuts door B. The first self goes through B to reach switch a,
// so a second self who hurries causes a paradox.
steps 8
door B = !b

#######
#@.B.a#
#.#####
#b..A*#
#######
