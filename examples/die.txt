; A block with a pit in its top, its right and its front, and a sealed hollow.
#####
#####
#####

#####
#.##.
##.##

#####
###.#
#####
