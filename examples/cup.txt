; A cup, which two halves release.
###
###
###

###
#.#
###
