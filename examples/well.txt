steps 6
speed 2
start 0 1
receiver well 6 1 2
heard 6 well
map
........
...##...
...##...
........
