......##.......
.....#####.....
##.###########.
.###########.##
.###########.##
..############.
...########....
....######.....
