# The memory image

    | header | directory →        free        ← pattern blocks |
    0                                                       size

Numbers are unsigned and big-endian. Free space, including any hole between blocks, is zeros.

## Header
| Bytes | Holds |
|-|-|
| 4 | `KNT1` |
| 4 | the CRC-32 (as in zip) of every byte after it |
| 2 | the image's size |
| 2 | the number of directory entries |

## Directory entry
| Bytes | Holds |
|-|-|
| 16 | the pattern's name, padded with zeros |
| 2 | its block's address |
| 2 | its block's size |

Entries are in the order of their blocks, from the highest address down.
