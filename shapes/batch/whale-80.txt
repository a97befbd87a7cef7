.............####
.............###.
.########.....##.
###########..###.
##..###########..
###############..
.############....
..#########......
