# knit

Packs colorwork charts into the memory image of an invented knitting machine. It turns each row into passes of one color, notes the yarn changes, and reports long floats: the loose strands behind stitches of another color. It also lays out whole pieces from the patterns that it has stored. [FORMAT.md](FORMAT.md) describes the image.

Build it with `stet release -o out/knit`, and put out/ on your PATH.

## Charts
A chart is UTF-8 text with one visible character for each stitch, up to 200 in a row. The bottom line is row 1, and needle 1 is on the left. A key is optional. This is charts/heart.txt:

    . = cream
    # = red

    ..##.##...
    .#######..
    ..#####...
    ...###....
    ....#.....

A line of the key needs a space on each side of its `=`. `=` is a stitch only where the key names it, as in `= = navy`, so a chart with no key is refused if it has a line such as `#=red`.

A chart is also refused if two symbols that its rows use have the same name. Names are trimmed and then compared exactly, so `red`, `Red` and `red 2` all differ.

## Pieces
A piece is flat fabric that's made of stored patterns. Only its plan is stored, in 24 bytes and 23 more for each band, which includes its directory entry. This is a plan:

    needles 11

    peak 1 at 2
    bud 3 on .
    peak 3

The first line gives the width, from 1 to 200. One or more bands follow, and the bottom one is knitted first. Blank lines are ignored. A band is `PATTERN ROWS [at N] [on SYMBOL]`.
- It knits ROWS rows from the pattern's row 1 upward, starting over as needed. A piece has at most 2,000 rows.
- The pattern's needle 1 falls on the piece's needle N. Without `at`, the pattern is centered, or half a stitch to the left.
- The pattern repeats both ways, and is cut off at the edges. With `on` it appears once, and the other needles knit SYMBOL, its ground.
- A symbol is one yarn throughout, named by whichever pattern names it.

A malformed plan, or a number that's out of range, exits with 2. A plan is refused, with 1, if:
- a PATTERN isn't stored, or is a piece
- with `on`, the pattern overhangs an edge, or has no stitch of SYMBOL
- the patterns' whole keys give one symbol two names, or two symbols one name

Pieces and patterns share one set of names, and `draw`, `passes`, `floats` and `list` work on both. A piece's key has only the symbols that it knits. Each of its rows has one pass for each yarn, in the pattern's order, and a ground that the pattern's row lacks comes last. Its edges don't meet, so none of its floats is across the join. `list` ends its line with `piece`.

## Replacing a pattern
    knit add shop.img peak peak2.txt --replace

If NAME is a stored pattern, the chart takes its place, and may have another width, height or key. Pieces that use NAME keep their plans, and knit the new chart from then on. Room is counted, and the chart is placed, as if the old pattern had been removed first. If NAME isn't stored, the chart is added as usual.

A replacement is refused, with 1, and the old pattern stays, if:
- NAME is a piece
- the chart won't fit, even with the old pattern's bytes
- a piece's plan would be refused with the new chart, for a reason under Pieces. The message names each such piece, and says why

It warns only of the chart's own long floats, so run `floats` on the pieces that use it.

## Commands
| Command | What it does |
|-|-|
| `new IMAGE [--size N]` | makes an empty image of 2,048 bytes, or from 12 to 65,535 |
| `add IMAGE NAME CHART [--replace] [--max-float N]` | stores a chart, or replaces a pattern with it, and warns of long floats |
| `piece IMAGE NAME PLAN [--max-float N]` | stores a piece, and warns of long floats |
| `remove IMAGE NAME` | erases a piece, or a pattern that no piece uses |
| `list IMAGE` | shows the patterns and pieces, and a map: `D` for the directory, `#` for their blocks and `.` for free space |
| `draw FILE [NAME] [--across N]` | draws a pattern as a chart, with up to 200 repeats |
| `passes FILE [NAME]` | lists each pass's needles, and the yarn changes |
| `floats FILE [NAME] [--max-float N]` | lists the floats that pass more than 5 stitches, or N |

FILE is a chart, or an image if a NAME follows. The exit code is 1 for a refusal (no room, a name that's taken or unknown, a plan that doesn't suit its patterns, a pattern that's in use, or a replacement for a piece or that would break one) or when `floats` lists any, and 2 for a bad command line or file.

`floats` can't measure a stored pattern that has an empty pass, or two passes of one symbol in the same row. It gives the lowest such row on standard error, and exits with 2 whatever the limit. Only an image that was written elsewhere can hold such a pattern, and it isn't damaged: the other commands work on it, and its other patterns can be measured.

    $ knit new shop.img
    $ knit add shop.img waves charts/waves.txt
    $ knit add shop.img heart charts/heart.txt
    knit: warning: heart is stored, but has 3 floats longer than 5 stitches (the longest is 9)
    $ knit floats shop.img heart
    row  yarn       length  behind needles
      1  # (red)         9  6-4, across the join
      2  # (red)         7  7-3, across the join
      4  . (cream)       7  2-8
    3 floats longer than 5 stitches (the longest is 9)
    $ knit list shop.img
    name   width  rows  yarns  passes  bytes  address
    waves     12     5      3      11     86    1,982
    heart     10     5      2      10     76    1,926
    [DD..........................................................####]
    2 patterns, 1,874 of 2,048 bytes free
    $ knit remove shop.img heart
    $ knit draw shop.img waves --across 3
    . = sky
    o = foam
    ~ = navy

    ..o.....o.....o.....o.....o.....o...
    .o~o...o~o...o~o...o~o...o~o...o~o..
    o~~~o.o~~~o.o~~~o.o~~~o.o~~~o.o~~~o.
    ~~~~~o~~~~~o~~~~~o~~~~~o~~~~~o~~~~~o
    ~~~~~~~~~~~~~~~~~~~~~~~~~~~~~~~~~~~~
    $ knit passes shop.img waves
    row  pass  yarn  needles       note
      1     1  ~     111111111111  start with ~ (navy)
      2     2  ~     111110111110
      2     3  o     000001000001  change to o (foam)
      3     4  o     100010100010
      3     5  .     000001000001  change to . (sky)
      3     6  ~     011100011100  change to ~ (navy)
      4     7  ~     001000001000
      4     8  o     010100010100  change to o (foam)
      4     9  .     100011100011  change to . (sky)
      5    10  .     110111110111
      5    11  o     001000001000  change to o (foam)
    5 rows, 11 passes, 6 yarn changes

## How sure it is
**Proved**
- A chart that's accepted has `=` as a stitch only if its key names it, and no two of its yarns have the same name.
- Every stitch is knitted by exactly one pass, in its charted color. That holds for the passes that are planned for a chart, and for those that a machine makes by following a packed pattern's notes and needle bits.
- A chart that has been read and packed unpacks to the same stitches, and the same key in the same order. A pattern that was written elsewhere by FORMAT.md unpacks to its own passes.
- The floats that are found are exactly those in fabric that repeats the chart from side to side, each listed once, and one counts as crossing the join just when its ends are in different repeats.
- If `floats` exits with 0, no pass of the pattern that it read carries its yarn behind more stitches than the limit, counting across the join. That holds for stored passes, and for those that are planned for a chart.
- The search for an empty pass or a split yarn finds the lowest row that has one, and the passes that are planned for a chart never do.
- Packing refuses a chart just when it has over 255 yarns or 65,535 passes. Without `--replace`, a packed pattern is refused just when its name is taken or it needs more than all the free bytes, holes included. The memory is then unchanged, and the refusal has the right reason and numbers.
- The image that's saved after an addition, a replacement or a removal has that change, and just the other patterns that it had, with the same names and bytes. No pattern overlaps another or the directory, free space is written as zeros, and an image reads back as the memory that was written.
- An image is only loaded or changed if its header and checksum are right, the patterns that its directory lists are inside it and don't overlap, and every one of them can be knitted, with no byte missing or left over. No bytes can make the decoding of an image or a pattern crash or hang.

**Proved of pieces**
- A piece has just the rows and stitches that its plan lays out from the stored patterns. Each stitch is knitted by exactly one pass, and a row has one pass for each of its yarns. The key has just the knitted symbols that the patterns name.
- The floats that are found in a piece are exactly the gaps between two stitches of one yarn in a row. If `floats` exits with 0, no pass carries its yarn behind more stitches than the limit on the way to its next one.
- A plan reads back from its block, which takes at most 32 bytes and 24 for each band, with its directory entry. No bytes can make the decoding of that block crash or hang.
- In a sound image, a plan that has been read is refused just for the three reasons under Pieces, a name that's taken, or needing more than all the free bytes, holes included. A removal is refused just when the name isn't stored, or a piece uses it.
- After anything else is added or removed, and any gathering that takes, a piece has the same plan, and each of its bands has the same pattern. So it does after a pattern that it doesn't use is replaced.
- An image is only loaded or changed if all of its pieces keep the rules above.

**Proved of replacements**
- In the image that's saved, NAME unpacks to just the new chart, with its key. Every other pattern is as it was, and every piece has the same plan and can be knitted.
- In a sound image, a packed pattern is refused just when NAME is a piece, it needs more than all the free bytes and the old pattern's, or some piece couldn't be knitted with it. A refusal for room has the right numbers.

**Where the proofs stop**
- They know FORMAT.md through a restatement: `stores` in src/blocks.stet and src/piece_blocks.stet, `can_knit` and `is_fabric_of` in src/pieces.stet, `Layout.bytes` and `Layout.is_written_as` in src/layouts.stet, and `is_image_of` and `is_listed` in src/images.stet. That doesn't ask for zeros in the unused bits of an image that's loaded.
- They don't compare a chart or a plan with the text that it was read from, and they end before any text is printed. Apart from the rule about `floats` exiting with 0, they don't cover how a command passes its files and names from one proved step to the next.
- Apart from decoding, they're about the calls that finish, so they don't rule out a crash.

**Checked on every run**
- Before anything is saved, the packed pattern is knitted back and compared with its chart, and the new image is read back and compared with the memory. That also checks all of its pieces, so an image with a broken one is never saved.

**Only tested**
- Reading charts and plans, including which characters can be stitches and which mistake is reported, and all the text that's printed.
- That the commands save images that are as FORMAT.md says. A model of the machine, which shares no code with the program, knits generated charts of up to 200 needles and 255 yarns from the saved file, and `draw`, `passes` and `list` have to agree with it.
- That `floats` says it can't measure a pattern only where that search finds a row, and then exits with 2.
- The order of a piece's passes and of its key, and its totals in `list`. The same model knits generated pieces from the saved file, amid additions and removals, and `draw`, `passes`, `floats` and `list` have to agree with it.
- That a replacement is placed as if the old pattern had been removed first, and which reason is given if it's refused. The same model knits the pieces after generated replacements.
- That a chart's passes are in an order with the fewest yarn changes.
- That a packed pattern has a note only where the yarn changes, and no bit set past its last needle. Both are proved of the steps that make the notes and bits, but not of the finished block.
- That the checksum notices a flipped bit.
- That a refusal leaves the file untouched, a crash leaves the old image or the new one, and simultaneous runs take turns. That goes for a replacement too.
