#######
#.###.#
#######
#.###.#
#######
#.###.#
#######

#.#####
.#####.
#######
#######
#######
######.
#.###.#

#######
#######
#######
#######
#######
#######
#######

###.###
#######
#######
######.
#######
#######
#######

#######
#######
#######
#######
#######
#######
#######

#####.#
######.
#######
#######
#######
.#####.
#.###.#

#######
#######
#######
###.###
#######
#######
#######
