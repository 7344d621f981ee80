. = cream
# = navy

..#.
.###
