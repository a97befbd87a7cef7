............###............
..........########.........
.........#########.........
###....##############......
###...####################.
####.######################
.###.#################...##
.#####################...##
...###################...##
...###################..###
....######################.
......################.....
.......##############......
.......#############.......
........###########........
