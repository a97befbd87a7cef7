......#......
....#####....
#..#######.##
##.########.#
.##########.#
..##########.
...#######...
....#####....
