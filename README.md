# knit

Packs colorwork charts into the memory image of an invented knitting machine.
