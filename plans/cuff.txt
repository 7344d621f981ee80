needles 11

peak 1 at 2
bud 3 on .
peak 3
