..#.##......
..#.##......
..####......
######......
#########...
..########..
..#########.
...#########
...#########
..########..
