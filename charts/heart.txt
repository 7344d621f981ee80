. = cream
# = red

..##.##...
.#######..
..#####...
...###....
....#.....
