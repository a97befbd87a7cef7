...####........
..######.......
####..##.......
########.......
...####......##
...####......##
..#############
.#############.
.############..
..##########...
....######.....
