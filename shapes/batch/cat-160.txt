###...##.........
########.........
########.........
########.........
########......###
.######.......###
.#######......###
.##########...###
.###########..###
.###########..###
.###########..###
.############.###
.################
.###############.
