......##..##..
.....####.##..
....########..
..##########..
##############
.############.
.##..####..##.
.##..####..##.
.############.
.#####..#####.
.#####..###...
