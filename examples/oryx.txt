// An oryx is released in the west, drinks at the spring, and turns up beyond the mesa.
// A cell is 500 m across, and a step is an hour.
steps 24
speed 4
start 3 8

receiver spring 11 7 3
receiver saddle 23 2 4
receiver wadi 36 9 3
receiver dunes 44 2 4

heard 4 spring
heard 5 spring
heard 19 wadi
heard 21 wadi

map
................................................
................................................
....###.........................................
...#####........................................
....###.............######......................
...................#########....................
..................###########...................
..................###########...................
...................##########...................
....................########..............###...
.....................#####...............#####..
..........................................###...
................................................
........##......................................
.......####.....................................
................................................
