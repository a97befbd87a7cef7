......#......
.....###.....
#..##########
##.########.#
.##########.#
..###########
...#######...
....#####....
