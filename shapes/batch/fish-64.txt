.....###......
...#######..##
.##.##########
##..#########.
##############
.#########..##
....####......
