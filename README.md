# knit

Packs colorwork charts into the memory image of an invented knitting machine. It turns each row into passes of one color, notes the yarn changes, and reports long floats: the loose strands behind stitches of another color. It also lays out whole pieces from the patterns that it has stored. [FORMAT.md](FORMAT.md) describes the image.

Build it with `stet release -o out/knit`, and put out/ on your PATH.

## Charts
A chart is UTF-8 text with one visible character for each stitch, up to 200 in a row. The bottom line is row 1, and needle 1 is on the left. A key is optional. This is charts/heart.txt:

    . = cream
    # = red

    ..##.##...
    .#######..
    ..#####...
    ...###....
    ....#.....

A line of the key needs a space on each side of its `=`. `=` is a stitch only where the key names it, as in `= = navy`, so a chart with no key is refused if it has a line such as `#=red`.

A chart is also refused if two symbols that its rows use have the same name. As a chart is read, its names are trimmed of spaces and invisible characters (Unicode's default ignorables), and their accents are composed (NFC). That name is stored, drawn and compared exactly, so `red`, `Red` and `red 2` all differ. A name with nothing left is a bad line of the key.

Names that are already in an image are drawn and compared just as they're stored.

## Pieces
A piece is flat fabric that's made of stored patterns. Only its plan is stored, in 24 bytes and 23 more for each band, which includes its directory entry. This is a plan:

    needles 11

    peak 1 at 2
    bud 3 on .
    peak 3

The first line gives the width, from 1 to 200. One or more bands follow, and the bottom one is knitted first. Blank lines are ignored. A band is `PATTERN ROWS [at N] [on SYMBOL]`.
- It knits ROWS rows from the pattern's row 1 upward, starting over as needed. A piece has at most 2,000 rows.
- The pattern's needle 1 falls on the piece's needle N. Without `at`, the pattern is centered, or half a stitch to the left.
- The pattern repeats both ways, and is cut off at the edges. With `on` it appears once, and the other needles knit SYMBOL, its ground.
- A symbol is one yarn throughout, named by whichever pattern names it.

A malformed plan, or a number that's out of range, exits with 2. A plan is refused, with 1, if:
- a PATTERN isn't stored, or is a piece
- with `on`, the pattern overhangs an edge, or has no stitch of SYMBOL
- the patterns' whole keys give one symbol two names, or two symbols one name

Pieces and patterns share one set of names, and `draw`, `passes`, `floats` and `list` work on both. A piece's key has only the symbols that it knits. Each of its rows has one pass for each yarn, in the pattern's order, and a ground that the pattern's row lacks comes last. Its edges don't meet, so none of its floats is across the join. `list` ends its line with `piece`.

## Replacing a pattern
    knit add shop.img peak peak2.txt --replace

If NAME is a stored pattern, the chart takes its place, and may have another width, height or key. Pieces that use NAME keep their plans, and knit the new chart from then on. Room is counted, and the chart is placed, as if the old pattern had been removed first. If NAME isn't stored, the chart is added as usual, and this comes before any warning of floats:

    knit: warning: Peak is new, so nothing was replaced

A replacement is refused, with 1, and the old pattern stays, if:
- NAME is a piece
- the chart won't fit, even with the old pattern's bytes
- a piece's plan would be refused with the new chart, for a reason under Pieces. The message names each such piece, and says why

A replacement warns of the chart's own long floats, and then of those in each piece that uses NAME, in the directory's order. All of a piece's floats count, old or new, by this command's `--max-float`. That can take as long as running `floats` on each of those pieces.

## Commands
| Command | What it does |
|-|-|
| `new IMAGE [--size N]` | makes an empty image of 2,048 bytes, or from 12 to 65,535 |
| `add IMAGE NAME CHART [--replace] [--max-float N]` | stores a chart, or replaces a pattern with it, and warns of long floats |
| `piece IMAGE NAME PLAN [--max-float N]` | stores a piece, and warns of long floats |
| `remove IMAGE NAME` | erases a piece, or a pattern that no piece uses |
| `list IMAGE` | shows the patterns and pieces, and a map: `D` for the directory, `#` for their blocks and `.` for free space |
| `draw FILE [NAME] [--across N]` | draws a pattern as a chart, with up to 200 repeats |
| `passes FILE [NAME]` | lists each pass's needles, and the yarn changes |
| `floats FILE [NAME] [--max-float N]` | lists the floats that pass more than 5 stitches, or N |

FILE is a chart, or an image if a NAME follows. The exit code is 1 for a refusal (no room, a name that's taken or unknown, a plan that doesn't suit its patterns, a pattern that's in use, or a replacement for a piece or that would break one) or when `floats` lists any, and 2 for a bad command line or file.

A command that fails has left the image unchanged, unless it ends its message with "the change may have been saved", and exits with 2. Then the disk reported an error during the save, so look at the image before you try again.

`floats` can't measure a stored pattern that has an empty pass, or two passes of one symbol in the same row. It gives the lowest such row on standard error, and exits with 2 whatever the limit. Only an image that was written elsewhere can hold such a pattern, and it isn't damaged: the other commands work on it, and its other patterns can be measured.

    $ knit new shop.img
    $ knit add shop.img waves charts/waves.txt
    $ knit add shop.img heart charts/heart.txt
    knit: warning: heart is stored, but has 3 floats longer than 5 stitches (the longest is 9)
    $ knit floats shop.img heart
    row  yarn       length  behind needles
      1  # (red)         9  6-4, across the join
      2  # (red)         7  7-3, across the join
      4  . (cream)       7  2-8
    3 floats longer than 5 stitches (the longest is 9)
    $ knit list shop.img
    name   width  rows  yarns  passes  bytes  address
    waves     12     5      3      11     86    1,982
    heart     10     5      2      10     76    1,926
    [DD..........................................................####]
    2 patterns, 1,874 of 2,048 bytes free
    $ knit remove shop.img heart
    $ knit draw shop.img waves --across 3
    . = sky
    o = foam
    ~ = navy

    ..o.....o.....o.....o.....o.....o...
    .o~o...o~o...o~o...o~o...o~o...o~o..
    o~~~o.o~~~o.o~~~o.o~~~o.o~~~o.o~~~o.
    ~~~~~o~~~~~o~~~~~o~~~~~o~~~~~o~~~~~o
    ~~~~~~~~~~~~~~~~~~~~~~~~~~~~~~~~~~~~
    $ knit passes shop.img waves
    row  pass  yarn  needles       note
      1     1  ~     111111111111  start with ~ (navy)
      2     2  ~     111110111110
      2     3  o     000001000001  change to o (foam)
      3     4  o     100010100010
      3     5  .     000001000001  change to . (sky)
      3     6  ~     011100011100  change to ~ (navy)
      4     7  ~     001000001000
      4     8  o     010100010100  change to o (foam)
      4     9  .     100011100011  change to . (sky)
      5    10  .     110111110111
      5    11  o     001000001000  change to o (foam)
    5 rows, 11 passes, 6 yarn changes

## Limits
- Strands between rows aren't measured.
- Without a key, any line that's as wide as the rows may be knitted, even `#:red` or needle numbers.
- Look-alike names still differ unless trimming and composing make them the same, as with a Latin and a Cyrillic `e`. A font may show some accepted stitches as blank.
- Renaming a yarn that a piece's patterns share means removing the piece first.
- A piece can take more yarn changes than its fabric would as a chart, and its drawing isn't read back as a flat piece.
- A change doesn't reach an image's other hard links.

## How sure it is
**Proved of patterns**
- A chart that's accepted has `=` as a stitch only if its key names it, and no two of its yarns have the same name.
- Every stitch is knitted by exactly one pass, in its charted color. That holds for the passes that are planned for a chart, and for those that a machine makes by following a packed pattern's notes and needle bits.
- A chart that has been read and packed unpacks to the same stitches, and the same key in the same order. A pattern that was written elsewhere by FORMAT.md unpacks to its own passes.
- A chart can be packed unless it has over 255 yarns or 65,535 passes.

**Proved of floats**
- The floats that are found in a pattern are exactly the gaps between two stitches of one yarn in a row, with the pattern repeated from side to side. Each is listed once, and counts as crossing the join just when its ends are in different repeats.
- In a piece, they're exactly those gaps between its two edges.
- If `floats` exits with 0, no pass of the pattern or piece that it read skips more needles than the limit between two of its stitches. For a pattern, that counts across the join. Strands from one row to another aren't measured.
- The search for a row that `floats` can't measure finds the lowest one that has an empty pass, or two passes of one symbol. The passes that are planned for a chart or a piece never make such a row.

**Proved of images**
- Without `--replace`, a packed pattern is refused just when its name is taken, or it needs more than all the free bytes, holes included. The refusal has the right reason and numbers.
- A removal is refused just when the name isn't stored, or a piece uses it.
- The image that's saved after an addition, a replacement or a removal has that change. Every other pattern and piece keeps its name and bytes, and none is made up.
- Once its save has succeeded, a command doesn't go on to report an error or a refusal.
- No pattern or piece overlaps another or the directory. Free space is written as zeros, and an image reads back as it was written.
- An image is only loaded or changed if it's sound. Its header and checksum are right, its blocks are inside it and don't overlap, and every pattern and piece can be knitted, with no byte missing or left over.
- No bytes can cause a crash or a hang while a header, a directory or a block is decoded.

**Proved of pieces**
- A piece has just the rows and stitches that its plan lays out from the stored patterns. Each stitch is knitted by exactly one pass, and a row has one pass for each of its yarns. The key has just the knitted symbols that the patterns name.
- A stored plan reads back the same, and takes 24 bytes and 23 more for each band.
- A plan that has been read is refused just for the three reasons under Pieces, a name that's taken, or needing more than all the free bytes, holes included.
- A piece keeps its plan and its patterns when anything else is added or removed, when free space is gathered, and when a pattern that it doesn't use is replaced.

**Proved of replacements**
- In the image that's saved, NAME unpacks to just the new chart, with its key. Every other pattern is as it was, and every piece has the same plan and can be knitted.
- A packed pattern is refused just when NAME is a piece, it needs more than all the free bytes and the old pattern's, or some piece couldn't be knitted with it. A refusal for room has the right numbers.

**Where the proofs stop**
- The rules about refusals are for a sound image that can be read and saved.
- The proofs don't compare a chart or a plan with the text that it was read from, and they end before any text is printed.
- They don't cover how a command passes its files, names and options from one proved step to the next. So it's only tested that `draw`, `passes` and `floats` pick the right pattern from an image.
- Apart from decoding, they don't rule out a crash or a hang. That includes the rest of loading an image, where its pieces are checked against its patterns.
- They rely on a restatement of FORMAT.md in the code, which lets an image that's loaded have anything in its unused bits. It's `stores` in src/blocks.stet and src/piece_blocks.stet, `can_knit` and `is_fabric_of` in src/pieces.stet, `Layout.bytes` and `Layout.is_written_as` in src/layouts.stet, and `is_image_of` and `is_listed` in src/images.stet.

**Checked before every save**
- A packed pattern is knitted back and compared with its chart. The new image is read back, which checks all of its pieces, and compared with what it should hold. If a check fails, the command crashes and saves nothing.

**Only tested**
- Reading charts and plans, including which characters can be stitches, how names are trimmed and composed, and which mistake is reported, and all the text that's printed.
- That a command that succeeds warns of long floats in every pattern or piece that it stores or alters, and that `--replace` says when it replaced nothing. Generated commands are compared with the model of the machine below.
- Which reason is given when a plan, a removal or a replacement is refused for something other than room.
- That the commands save images that are as FORMAT.md says. A model of the machine, which shares no code with the program, knits generated charts of up to 200 needles and 255 yarns from the saved file, and `draw`, `passes` and `list` have to agree with it.
- That `floats` says it can't measure a pattern only if it has an empty pass or two passes of one symbol in a row, and then exits with 2.
- The order of a piece's passes and of its key, and its totals in `list`. The same model knits generated pieces from the saved file, amid additions and removals, and `draw`, `passes`, `floats` and `list` have to agree with it.
- That a replacement is placed as if the old pattern had been removed first. The same model knits the pieces after generated replacements.
- That a chart's passes are in an order with the fewest yarn changes.
- That a packed pattern has a note only where the yarn changes, and no bit set past its last needle. Both are proved of the steps that make the notes and bits, but not of the finished block.
- That the checksum notices a flipped bit.
- That a refusal leaves the file untouched, a crash leaves the old image or the new one, and simultaneous runs take turns. That goes for a replacement too.
- That a command that fails has left the image unchanged, or says that the change may have been saved. Each file call of a save is made to fail in turn.
