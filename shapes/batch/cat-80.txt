##..##......
######......
######......
#####.....##
.#####....##
.#######..##
.########.##
.########.##
.###########
.##########.
