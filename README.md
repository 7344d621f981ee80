# knit

`knit` is a command for a yarn shop that loads its customers' colorwork charts into an invented knitting machine, which has very little memory. It packs each chart into an *image* of that memory, as a *pattern* whose rows are knitted in *passes* of one color. It lays out whole *pieces*, such as a cuff, from the stored patterns. It also reports long *floats*: the loose strands that are carried behind stitches of another color, where they can snag.

## Try it
Build the command at the top of the project, and put it on your PATH:

    stet build -o tmp/knit
    export PATH="$PWD/tmp:$PATH"

Make an empty image, store two charts in it, and lay out a cuff from them. A long float gets a warning, but doesn't keep anything from being stored.

    $ knit new shop.img
    $ knit add shop.img peak charts/peak.txt
    $ knit add shop.img bud charts/bud.txt
    knit: warning: bud is stored, but has 2 floats longer than 5 stitches (the longest is 6)
    $ knit piece shop.img cuff plans/cuff.txt
    knit: warning: cuff is stored, but has 1 float longer than 5 stitches (the longest is 7)

Draw the cuff, and find its long float. It's in the sixth row from the bottom, where the cream yarn passes behind seven red stitches.

    $ knit draw shop.img cuff
    . = cream
    # = navy
    o = red

    #.###.###.#
    ..ooooooo..
    ...o...o...
    .....o.....
    ###.###.###
    .#...#...#.
    ###.###.###
    $ knit floats shop.img cuff
    row  yarn       length  behind needles
      6  . (cream)       7  3-9
    1 float longer than 5 stitches (the longest is 7)

You can also see how the machine will knit a pattern, and how much memory is left.

    $ knit passes shop.img peak
    row  pass  yarn  needles  note
      1     1  #     0111     start with # (navy)
      1     2  .     1000     change to . (cream)
      2     3  .     1101
      2     4  #     0010     change to # (navy)
    2 rows, 4 passes, 2 yarn changes
    $ knit list shop.img
    name  width  rows  yarns  passes  bytes  address
    peak      4     2      2       4     52    2,016
    bud       7     4      3       7     67    1,969
    cuff     11     7      3      14     93    1,896  piece
    [DDD........................................................#####]
    2 patterns, 1 piece, 1,824 of 2,048 bytes free

For use in the shop, build it with `stet release -o out/knit`, which runs the proofs and the tests first.

## Commands
| Command | What it does |
|-|-|
| `new IMAGE [--size N]` | makes an empty image of 2,048 bytes, or from 12 to 65,535 |
| `add IMAGE NAME CHART [--replace] [--max-float N]` | stores a chart, or replaces a pattern with it, and warns of long floats |
| `piece IMAGE NAME PLAN [--max-float N]` | stores a piece, and warns of long floats |
| `remove IMAGE NAME` | erases a piece, or a pattern that no piece uses |
| `list IMAGE` | shows the patterns and pieces, and a map: `D` for the directory, `#` for their blocks and `.` for free space |
| `draw FILE [NAME] [--across N]` | draws a pattern as a chart, with up to 200 repeats |
| `passes FILE [NAME]` | lists each pass's needles, and the yarn changes |
| `floats FILE [NAME] [--max-float N]` | lists the floats that pass more than 5 stitches, or N |

FILE is a chart, or an image if a NAME follows. The exit code is 1 for a refusal (no room, a name that's taken or unknown, a plan that doesn't suit its patterns, a pattern that's in use, or a replacement for a piece or that would break one) or when `floats` lists any, and 2 for a bad command line or file.

A command that fails has left the image unchanged, unless it ends its message with "the change may have been saved", and exits with 2. Then the disk reported an error during the save, so look at the image before you try again.

`floats` can't measure a stored pattern that has an empty pass, or two passes of one symbol in the same row. It gives the lowest such row on standard error, and exits with 2 whatever the limit. Only an image that was written elsewhere can hold such a pattern, and it isn't damaged: the other commands work on it, and its other patterns can be measured.

## Charts
A chart is UTF-8 text with one visible character for each stitch, up to 200 in a row. The bottom line is row 1, and needle 1 is on the left. A key, which names the yarns, is optional. This is charts/heart.txt:

    . = cream
    # = red

    ..##.##...
    .#######..
    ..#####...
    ...###....
    ....#.....

You can check a chart before you store it. A pattern repeats from side to side, so a float may cross the join between two repeats.

    $ knit floats charts/heart.txt
    row  yarn       length  behind needles
      1  # (red)         9  6-4, across the join
      2  # (red)         7  7-3, across the join
      4  . (cream)       7  2-8
    3 floats longer than 5 stitches (the longest is 9)
    $ knit draw charts/waves.txt --across 3
    . = sky
    o = foam
    ~ = navy

    ..o.....o.....o.....o.....o.....o...
    .o~o...o~o...o~o...o~o...o~o...o~o..
    o~~~o.o~~~o.o~~~o.o~~~o.o~~~o.o~~~o.
    ~~~~~o~~~~~o~~~~~o~~~~~o~~~~~o~~~~~o
    ~~~~~~~~~~~~~~~~~~~~~~~~~~~~~~~~~~~~

A line of the key needs a space on each side of its `=`. `=` is a stitch only where the key names it, as in `= = navy`, so a chart with no key is refused if it has a line such as `#=red`.

A chart is also refused if two symbols that its rows use have the same name. As a chart is read, its names are trimmed of spaces and invisible characters (Unicode's default ignorables), and their accents are composed (NFC). That name is stored, drawn and compared exactly, so `red`, `Red` and `red 2` all differ. A name with nothing left is a bad line of the key.

Names that are already in an image are drawn and compared just as they're stored.

## Pieces
A piece is flat fabric that's made of stored patterns. Only its plan is stored, in 24 bytes and 23 more for each band, which includes its directory entry. This is plans/cuff.txt:

    needles 11

    peak 1 at 2
    bud 3 on .
    peak 3

The first line gives the width, from 1 to 200. One or more bands follow, and the bottom one is knitted first. Blank lines are ignored. A band is `PATTERN ROWS [at N] [on SYMBOL]`.
- It knits ROWS rows from the pattern's row 1 upward, starting over as needed. A piece has at most 2,000 rows.
- The pattern's needle 1 falls on the piece's needle N. Without `at`, the pattern is centered, or half a stitch to the left.
- The pattern repeats both ways, and is cut off at the edges. With `on` it appears once, and the other needles knit SYMBOL, its ground.
- A symbol is one yarn throughout, named by whichever pattern names it.

A malformed plan, or a number that's out of range, exits with 2. A plan is refused, with 1, if:
- a PATTERN isn't stored, or is a piece
- with `on`, the pattern overhangs an edge, or has no stitch of SYMBOL
- the patterns' whole keys give one symbol two names, or two symbols one name

Pieces and patterns share one set of names, and `draw`, `passes`, `floats` and `list` work on both. A piece's key has only the symbols that it knits. Each of its rows has one pass for each yarn, in the pattern's order, and a ground that the pattern's row lacks comes last. Its edges don't meet, so none of its floats is across the join. `list` ends its line with `piece`.

## Replacing a pattern
This goes on from the first example, and gives the cuff a larger peak:

    $ knit add shop.img peak charts/peak2.txt --replace
    knit: warning: cuff is stored, but has 1 float longer than 5 stitches (the longest is 7)

If NAME is a stored pattern, the chart takes its place, and may have another width, height or key. Pieces that use NAME keep their plans, and knit the new chart from then on. Room is counted, and the chart is placed, as if the old pattern had been removed first, so it may move even if it's the same size. If NAME isn't stored, the chart is added as usual, and this comes before any warning of floats:

    $ knit add shop.img Peak charts/peak2.txt --replace
    knit: warning: Peak is new, so nothing was replaced

A replacement is refused, with 1, and the old pattern stays, if:
- NAME is a piece
- the chart won't fit, even with the old pattern's bytes
- a piece's plan would be refused with the new chart, for a reason under Pieces. The message names each such piece, and says why

A replacement warns of the chart's own long floats, and then of those in each piece that uses NAME, in the directory's order. All of a piece's floats count, old or new, by this command's `--max-float`. That can take as long as running `floats` on each of those pieces.

## Limits
- Strands between rows aren't measured.
- Without a key, any line that's as wide as the rows may be knitted, even `#:red` or needle numbers.
- Look-alike names still differ unless trimming and composing make them the same, as with a Latin and a Cyrillic `e`. A font may show some accepted stitches as blank.
- Renaming a yarn that a piece's patterns share means removing the piece first.
- A piece can take more yarn changes than its fabric would as a chart, and its drawing isn't read back as a flat piece.
- A change doesn't reach an image's other hard links.

## How sure it is
What's proved holds for every input. What's tested has been tried on examples, many of them generated.

### What's proved
**A pattern is knitted as it was charted.** Every stitch is knitted by exactly one pass, in its charted color. A chart that has been read and packed unpacks to the same stitches and the same key, and a pattern that was written elsewhere unpacks to its own passes. A chart can be packed unless it has over 255 yarns or 65,535 passes. No chart is accepted with two yarns of one name, or with `=` as a stitch that its key doesn't name.

**A piece is knitted as it was planned.** It has just the stitches that its plan lays out, each knitted by exactly one pass, and a row has one pass for each of its yarns. Its key has just the knitted symbols that its patterns name. Its plan reads back the same, and takes the bytes given under Pieces.

**No float is missed or made up.** The floats that are found are exactly the gaps between two stitches of one yarn in a row, and each is found once. Those that cross a pattern's join are counted and marked, and a piece's floats stop at its edges. If `floats` exits with 0, no pass of what it read skips more needles than the limit. The passes that `knit` makes for a chart or a piece can always be measured.

**A change harms nothing else.** The image that's saved has the addition, replacement or removal that was asked for, and every other pattern and piece keeps its name and bytes. A replaced pattern unpacks to just the new chart. Every piece can still be knitted, and from the same patterns unless one of its own was replaced. Nothing in the image overlaps, free space is zeros, and the image reads back as it was written. Once a save has succeeded, the command reports no error or refusal.

**A change is refused just when it should be.** That's when a name is taken or unknown, a pattern to be removed is in use, one of the reasons under Pieces or Replacing a pattern applies, or all the free bytes are too few, holes included. A refusal for room has the right numbers. This is for an undamaged image that can be read and saved.

**A damaged image isn't loaded or changed.** Its header and checksum have to be right, and every pattern and piece in it has to be one that can be knitted, with no byte missing or left over. No bytes can cause a crash or a hang while its header, its directory, a pattern or a plan is unpacked.

### What's checked before every save
A packed pattern is knitted back and compared with its chart. The new image is read back, which checks all of its pieces, and is compared with what it should hold. If a check fails, the command crashes and saves nothing. The proofs about saved images rely on the second of these checks.

### What's only tested
**Reading and printing text.** The proofs don't compare a chart or a plan with the text that it was read from, and they end before anything is printed. So it's only tested which characters can be stitches, how names are trimmed and composed, which mistake or refusal is reported, and what the warnings and tables say.

**The commands from end to end.** The proofs don't cover all of how a command passes its files, names and options from one step to the next, and apart from unpacking they don't rule out a crash or a hang. Instead, a model of the machine, which shares no code with the program, knits from the saved file after generated commands. `draw`, `passes`, `floats`, `list` and the warnings have to agree with it, even on which patterns `floats` can't measure.

**Order and placement.** It's only tested that a chart's passes take the fewest yarn changes, that a piece's passes and key are in the right order, that a packed pattern has no needless note or stray bit, and that a replacement is placed as if the old pattern had been removed first.

**What happens on disk.** It's only tested that a refusal leaves the file untouched, a crash leaves the old image or the new one, simultaneous runs take turns, and the checksum notices a flipped bit. Each file call of a save is also made to fail in turn, and a command that then fails has to leave the image unchanged or say that the change may have been saved.

**The format itself.** [FORMAT.md](FORMAT.md) describes the image. The proofs go by a restatement of it in the code, which lets a loaded image have anything in its unused bits. The model of the machine was written from FORMAT.md alone, and tests that the saved images follow it.

## Working on it
Run `stet prove --thorough` for the proofs, and `stet test --thorough --scripts` for the tests.

| For | Look in src/ at |
|-|-|
| the commands, and what they print | main.stet, reports.stet, refusals.stet |
| charts, passes and floats | charts.stet, passes.stet, floats.stet |
| plans and pieces | plans.stet, pieces.stet |
| what a change does, and where things go | changes.stet, memories.stet |
| loading and saving an image | image_files.stet, sound_images.stet, catalogs.stet |
| an image's bytes | images.stet, blocks.stet, layouts.stet, piece_blocks.stet |
| tests of whole commands, and the model of the machine | commands/, machine.tests |

FORMAT.md is restated by the spec functions in pieces.stet and in the four modules for an image's bytes.
