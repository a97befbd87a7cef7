.....##.#..
....#####..
..#######..
###########
.#########.
.#..###..#.
.#########.
.####.####.
.####..###.
