# Notes

## Rules that must always hold
1. Every stitch in a row is knitted by exactly one pass, in its charted color.
2. A stored pattern is drawn just as it was last charted, whether it was added or replaced.
3. A stored piece is knitted as its plan lays out its patterns, whatever else is added, replaced, removed or gathered.
4. The floats that are found are exactly those in the fabric that `draw` shows. They count across the join between a pattern's repeats, but a piece's edges don't meet. If `floats` exits with 0, no pass that `passes` shows carries its yarn behind more stitches than the limit.
5. A command that succeeds warns of long floats in every pattern or piece that it stores or alters.
6. A pattern or a piece is refused for lack of room only if it won't fit after free space is gathered.
7. An addition, a replacement or a removal leaves every other pattern, and every other piece's plan, as it was. No two share a byte, and none shares one with the directory.
8. A change is saved whole or not at all, even with a crash or a second run. A refusal leaves the image unchanged, and so does any other failure unless its message says otherwise.
9. A damaged image is never drawn or saved over.
10. An image that an earlier version loaded still loads, and is drawn as before. A pattern that `add` has already stored is drawn, listed and measured as before, even if its chart would now be refused.

## Other rules

### Charts
- A space isn't a stitch, and is refused anywhere in a row. So is an invisible character, such as a soft hyphen or a blank Braille cell, and a symbol made of several code points, such as a flag. So is a character that could merge with a neighbor, such as half of a flag or a skin tone, even where it stands alone. Empty lines are ignored.
- A chart that has a key has to name every symbol that it uses, which catches typing mistakes. Yarns that it names but doesn't use are dropped.
- In a chart with no key, a line that has `=` is refused for that and not for its width or for a character that isn't a stitch. A mistake on an earlier line is reported first.
- A yarn's name is refused if it has a control character or a mark that changes the direction of text, once spaces alone are trimmed. So a left-to-right mark at its end is refused, though it's invisible.
- A shared name is reported only if the chart has no other mistake. The message gives the first line of the key that repeats a used symbol's name for another used symbol, both symbols and the name.

### Images
- `new` refuses a file that exists.
- A pattern's or a piece's name is 1 to 16 of A-Z, a-z, 0-9, `-`, `_` and `.`, and case matters.
- `add` and `piece` say whether a name that's taken is a pattern's or a piece's. For an unknown NAME there's "no pattern or piece", but for a band's there's "no pattern".
- A pattern's bytes, in `list` and in a refusal, include its yarns' names and its 20-byte directory entry.
- A new pattern or piece goes in the highest gap that it fits. Free space is gathered only if there's none, or the directory can't grow.
- The machine can change yarn at either side, so the carriage's direction isn't recorded. Threading the first yarn isn't counted as a change.
- "The change may have been saved" follows "the system reported an error" once there's a new image to save, even if the error in fact came before the change. A more exact reason, such as a full disk or denied access, means that nothing changed. A command that fails gives no warnings.
- A damaged block that can't be read as a pattern or a piece is called a pattern.

### Pieces
- In a plan, a tab separates words as a space does. A number is digits alone, `at` comes before `on`, and a pattern may be named `needles`, `at` or `on`. A ground may be any symbol that an image can hold.
- A band is malformed if its PATTERN couldn't be a name, or its SYMBOL couldn't be stored.
- `piece` reports a malformed plan first, then a bad image, a band that doesn't suit its pattern, a clash of keys, a name that's taken, and lack of room. Of several bad lines it gives the first in the file. For too many rows, that's the line where the count from the top passes 2,000.
- Only the first clash of keys is reported, from the bottom band up. A stored pattern that gives two of its own yarns one name can't be in a piece.
- A piece's symbol that none of its patterns names is knitted, and left out of the key.
- A piece has no limit on its yarns or passes, since they aren't stored.
- `draw --across N` shows N copies of a piece side by side, and `floats` measures one.

### Replacements
- `add --replace` reports a bad chart first, then one with too many yarns or passes, a bad image, a name that's a piece's, lack of room, and pieces that couldn't be knitted. Those pieces are in the directory's order, each with the first reason that `piece` would give.

### Images from elsewhere, or from an earlier version
- A stored symbol only has to take a column, be safe to print and not be a space, so an image may hold one that a chart can't.
- A stored pattern needn't draw as a chart that `add` accepts. It may name only some of its yarns, give two of them one name, or use `=` without naming it.
- A stored name that isn't trimmed or composed matches no chart's, not even that of the chart that it came from. So if two of a piece's patterns share one, the piece has to be removed before either is replaced with a chart that names that yarn.
- `passes` and `list` show the passes that are stored. A row's passes may be in any order, share a yarn or be empty. An empty pass belongs to the row that's not yet finished, so a pattern that ends with one is damaged.
- A piece may use a pattern that has an empty pass or a split yarn, and its floats can still be measured. An empty pass knits nothing, so it doesn't count toward the order of a row's yarns. A pass whose stitches are all cut off does.
- A stored note for the yarn that's already threaded is accepted, and isn't shown or counted as a change. `list` counts the yarns that are threaded for some pass.
- With a right checksum, unused bits that aren't zeros aren't damage. Free space, the bytes after a name's first zero and the bits past a pass's last needle are ignored, and the next change writes the first two as zeros, except within a piece's block.
