..###.....
###.#.....
#####.....
..###...##
.#########
.########.
..######..
