......................###..###
.......................###.###
........................#####.
...#############.........####.
...#############.........####.
..#################.....#####.
###...#####################...
###...#####################...
###...#####################...
##########################....
#########################.....
..####################........
..####################........
.....##############...........
