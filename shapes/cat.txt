#...#.....
#####.....
#####.....
#####....#
.###.....#
.#####...#
.######..#
.#######.#
.#######.#
.#########
