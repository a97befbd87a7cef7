#########...
###########.
############
#########.##
#########.##
############
##########..
########....
.#..........
