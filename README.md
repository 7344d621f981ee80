# knit

Packs colorwork charts into the memory image of an invented knitting machine. It turns each row into passes of one color, notes the yarn changes, and reports long floats: the loose strands behind stitches of another color. [FORMAT.md](FORMAT.md) describes the image.

Build it with `stet release -o out/knit`, and put out/ on your PATH.

## Charts
A chart is UTF-8 text with one visible character for each stitch, up to 200 in a row. The bottom line is row 1, and needle 1 is on the left. A key is optional. This is charts/heart.txt:

    . = cream
    # = red

    ..##.##...
    .#######..
    ..#####...
    ...###....
    ....#.....

## Commands
| Command | What it does |
|-|-|
| `new IMAGE [--size N]` | makes an empty image of 2,048 bytes, or from 12 to 65,535 |
| `add IMAGE NAME CHART [--max-float N]` | stores a chart, and warns of long floats |
| `remove IMAGE NAME` | erases a pattern |
| `list IMAGE` | shows the patterns, and a map: `D` for the directory, `#` for patterns and `.` for free space |
| `draw FILE [NAME] [--across N]` | draws a pattern as a chart, with up to 200 repeats |
| `passes FILE [NAME]` | lists each pass's needles, and the yarn changes |
| `floats FILE [NAME] [--max-float N]` | lists the floats that pass more than 5 stitches, or N |

FILE is a chart, or an image if a NAME follows. The exit code is 1 for a refusal (no room, or a name that's taken or unknown) or when `floats` lists any, and 2 for a bad command line or file.

    $ knit new shop.img
    $ knit add shop.img waves charts/waves.txt
    $ knit add shop.img heart charts/heart.txt
    knit: warning: heart is stored, but has 3 floats longer than 5 stitches (the longest is 9)
    $ knit floats shop.img heart
    row  yarn       length  behind needles
      1  # (red)         9  6-4, across the join
      2  # (red)         7  7-3, across the join
      4  . (cream)       7  2-8
    3 floats longer than 5 stitches (the longest is 9)
    $ knit list shop.img
    name   width  rows  yarns  passes  bytes  address
    waves     12     5      3      11     86    1,982
    heart     10     5      2      10     76    1,926
    [DD..........................................................####]
    2 patterns, 1,874 of 2,048 bytes free
    $ knit remove shop.img heart
    $ knit draw shop.img waves --across 3
    . = sky
    o = foam
    ~ = navy

    ..o.....o.....o.....o.....o.....o...
    .o~o...o~o...o~o...o~o...o~o...o~o..
    o~~~o.o~~~o.o~~~o.o~~~o.o~~~o.o~~~o.
    ~~~~~o~~~~~o~~~~~o~~~~~o~~~~~o~~~~~o
    ~~~~~~~~~~~~~~~~~~~~~~~~~~~~~~~~~~~~
    $ knit passes shop.img waves
    row  pass  yarn  needles       note
      1     1  ~     111111111111  start with ~ (navy)
      2     2  ~     111110111110
      2     3  o     000001000001  change to o (foam)
      3     4  o     100010100010
      3     5  .     000001000001  change to . (sky)
      3     6  ~     011100011100  change to ~ (navy)
      4     7  ~     001000001000
      4     8  o     010100010100  change to o (foam)
      4     9  .     100011100011  change to . (sky)
      5    10  .     110111110111
      5    11  o     001000001000  change to o (foam)
    5 rows, 11 passes, 6 yarn changes

## How sure it is
**Proved**
- In the passes planned for a chart, every stitch is knitted exactly once, in its charted color. A pass's needles are the same after they're packed into bits and unpacked.
- The floats that are found are exactly those in fabric that repeats the chart from side to side. If `floats` exits with 0, each stitch's yarn is knitted again within the limit.
- A packed pattern is refused just when its name is taken or it needs more than all the free bytes, holes included. The memory is then unchanged.
- Adding, removing and gathering keep every other pattern's name and bytes. No pattern overlaps another or the directory, and each is written whole at its address.

**Checked on every run**
- Before anything is saved, the packed pattern is knitted back and compared with its chart, and the new image is read back and compared with the memory.
- An image's checksum, directory and patterns are checked before it's shown or changed.

**Only tested**
- Reading charts, and all the text that's printed.
- That the passes are in an order with the fewest yarn changes.
- That the bytes are as FORMAT.md says, and that the checks above accept good images and refuse damaged ones.
- That a refusal leaves the file untouched, a crash leaves the old image or the new one, and simultaneous runs take turns.
