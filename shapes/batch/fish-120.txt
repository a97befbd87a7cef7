.......####.........
.....########.....#.
..############...###
.##..##############.
###...############..
####.#############..
.##############.###.
..############...###
...#########......#.
.......##...........
