.........##........
.......#####.......
##...#########.....
##..##############.
.##.###########..##
.##############..##
..##############.##
...###############.
....###########....
.....#########.....
......####.........
