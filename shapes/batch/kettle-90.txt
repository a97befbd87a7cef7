.....########..
.....#......##.
.....##.....##.
##..##########.
.##############
.##############
..#############
....###########
....###########
