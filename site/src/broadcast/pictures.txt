..#.........
.#......####
#.....######
#...####..##
#.######..#.
###########.
#########...
#...........
#######.....
#.######....
#.###..##...
#..##..##...
....#####...
......##....

.......#....
.....###....
########....
#.....##....
#.###.##....
#.#.#.##....
#.###.###...
......###...
.########...
##.##.###...
#.##.####...
##.##.##....
..#.#.......
############

##..........
..#.........
##..........
#...........
######......
#...........
#...........
#...........
#.......#...
#......###..
#.....#####.
#......##...
##...###....
######......

#........###
###...###...
#.#.#.......
#.#...###...
####.....###
###.........
..#.........
###.........
####........
...#........
####........
.####.......
.######.....
##########..
