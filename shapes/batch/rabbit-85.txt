..##.##......
..##.##......
..##.##......
.######......
#######......
###########..
..##########.
..###########
...##########
...##########
..########...
