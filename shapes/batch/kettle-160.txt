.......##########...
......###.......##..
......###.......##..
#.....###......###..
###...############..
.###.###############
.###################
..##################
...#################
....################
.....###############
.....###############
