######..
########
######.#
########
#######.
.####...
