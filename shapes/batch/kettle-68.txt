....######..
...##....##.
...##....##.
#.##########
############
.###########
..##########
..##########
