..##............
.###..........##
#####........##.
###########.###.
...###########..
...###########..
...###########..
...###.....###..
...##......###..
