. = cream
# = teal

...#..
..###.
.#####
