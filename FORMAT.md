# The memory image

    | header | directory →            free            ← blocks |
    0                                                       size

Numbers are unsigned and big-endian. Free space, including any hole between blocks, is zeros.

## Header
| Bytes | Holds |
|-|-|
| 4 | `KNT1` |
| 4 | the CRC-32 (as in zip) of every byte after it |
| 2 | the image's size |
| 2 | the number of directory entries |

## Directory entry
| Bytes | Holds |
|-|-|
| 16 | the pattern's or piece's name, padded with zeros |
| 2 | its block's address |
| 2 | its block's size |

Entries are in the order of their blocks, from the highest address down. No two have the same name. A block is a piece if its first byte is 0, and otherwise a pattern.

## Pattern block
| Bytes | Holds |
|-|-|
| 1 | the width in needles, from 1 to 200 |
| 1 | the number of yarns |
| 2 | the number of notes |
| 2 | the number of passes |
| varies | for each yarn, a size (an LEB128 varint), and then that many bytes of UTF-8: its symbol and any name |
| 3 each | the notes: a pass (2 bytes), and the yarn to thread before it (1 byte), both counted from 0 |
| ⌈width / 8⌉ each | the needle bits of each pass. The leftmost needle is the highest bit, and 1 knits |

Notes are in the order of their passes, and the first is for pass 0. Passes run from the bottom row up. Nothing marks the end of a row, since it ends when every needle has been knitted.

## Piece block
| Bytes | Holds |
|-|-|
| 1 | 0 |
| 1 | the width in needles, from 1 to 200 |
| 2 | the number of bands, at least 1 |
| 23 each | the bands, from the bottom one up |

### Band
| Bytes | Holds |
|-|-|
| 16 | its pattern's name, padded with zeros |
| 2 | its number of rows, at least 1. A piece has at most 2,000 in all |
| 1 | the needle that the pattern's needle 1 falls on, from 1 to the piece's width, or 0 to center it |
| 4 | the Unicode code point of its ground's symbol, or 0 if it has no ground |

A centered pattern's needle 1 falls on needle 1 + ⌊(piece's width − pattern's width) / 2⌋, which may be below 1.

The image is damaged unless these hold for each of its pieces:
- Each band's name is in the directory, and is a pattern's.
- If a band has a ground, all of the pattern's needles fall within the piece, and some stitch of the pattern has that symbol.
- Among all the named yarns that its patterns list, no symbol has two names, and no name has two symbols.

### Knitting a piece
Knit the bands in order. A band's rows are its pattern's rows, from the bottom one up, starting over after the top one.

Say that the pattern is w needles wide, and its needle 1 falls on needle N. With no ground, the piece's needle n knits the stitch on the pattern's needle 1 + (n − N) mod w, where the remainder is never negative. With a ground, that holds only from N to N + w − 1, and the other needles knit the ground.

Each row takes one pass for each symbol that it has, which knits all of that symbol's stitches. They're in the order that the symbols first appear among the passes of the pattern's row, leaving out any pass that knits none of the pattern's needles. A ground that the pattern's row lacks comes last.

A symbol is the same yarn in every band, and has the name that any of the piece's patterns gives it.
