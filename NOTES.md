# Notes

## Open questions
- **What are the machine's sizes?** The spec invents the machine but gives no numbers. Here it has 200 needles, 2,048 bytes of memory unless `new` is told otherwise, and 16-bit addresses.
- **Should a long float keep a pattern out of the machine?** The spec says only that floats are reported, so `add` warns and stores the pattern. A float is long if it passes more than 5 stitches, unless `--max-float` says otherwise.
- **Is a yarn that rests for some rows a float?** Here it isn't. It waits at the edge, and isn't behind any stitches, so only the side-to-side join is measured.
- **Is an image damaged if its checksum is right, but its unused bits aren't zeros?** Here it isn't. Free space, the bytes after a name's first zero and the bits past a pass's last needle are ignored, and the next change writes the first two as zeros. Refusing it would hold to FORMAT.md's zeros, but put all its patterns out of reach.
- **Does every stored pattern have to draw as a chart that `add` accepts?** Here one from elsewhere needn't. FORMAT.md lets it name only some of its yarns, and a chart's key has to name them all. Either rule could give way.

## Rules that must always hold
1. Every stitch in a row is knitted by exactly one pass, in its charted color.
2. No float is missed or reported shorter than it is, even where it crosses the join between repeats.
3. A pattern is refused for lack of room only if it won't fit after free space is gathered, and a refusal leaves the image unchanged.
4. Adding or removing a pattern never harms another: no two share a byte, and none shares one with the directory.
5. A stored pattern is drawn just as it was charted.
6. A crash or a second run never leaves half an image, and a damaged image is never drawn or saved over.
7. If `floats` exits with 0, no pass that `passes` shows for that pattern carries its yarn behind more stitches than the limit, counting across the join.

## Other rules
- A space isn't a stitch, and is refused anywhere in a row. So is an invisible character, such as a soft hyphen or a blank Braille cell, and a symbol made of several code points, such as a flag. So is a character that could merge with a neighbor, such as half of a flag or a skin tone, even where it stands alone. Empty lines are ignored.
- A stored symbol only has to take a column, be safe to print and not be a space, so an image may hold one that a chart can't.
- A chart that has a key has to name every symbol that it uses, which catches typing mistakes. Yarns that it names but doesn't use are dropped.
- In a chart with no key, a line that has `=` is refused for that, in place of any complaint about its width or its other characters, such as the space in `# =red`. A mistake on an earlier line is reported first.
- A shared name is reported only if the chart has no other mistake. The message gives the first line of the key that repeats a used symbol's name for another used symbol, both symbols and the name.
- A pattern's name is 1 to 16 of A-Z, a-z, 0-9, `-`, `_` and `.`, and case matters.
- Nothing is replaced: `add` refuses a name that's taken, and `new` a file that exists.
- A stored pattern has at most 255 yarns, since the image counts them in a byte. Their names take memory too.
- A pattern's bytes, in `list` and in a refusal, include its 20-byte directory entry.
- A new pattern goes in the highest gap that it fits. Free space is gathered only if there's none, or the directory can't grow.
- The machine can change yarn at either side, so the carriage's direction isn't recorded. Threading the first yarn isn't counted as a change.
- `passes` and `list` show the passes that are stored. In an image from elsewhere, a row's passes may be in any order, share a yarn or be empty. An empty pass belongs to the row that's not yet finished, so a pattern that ends with one is damaged.
- A stored note for the yarn that's already threaded is accepted, and isn't shown or counted as a change. `list` counts the yarns that are threaded for some pass.
