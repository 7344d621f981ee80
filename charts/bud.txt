g = green
o = red
. = cream

...g...
ooooooo
.o...o.
...o...
