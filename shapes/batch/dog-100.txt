..##...............
.####...........###
######..........###
######.........##..
...##############..
...##############..
...#############...
...#############...
...####.....####...
...###.......###...
...###.......###...
