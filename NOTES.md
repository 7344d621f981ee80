# Notes

## Open questions
- **What are the machine's sizes?** The spec invents the machine but gives no numbers. Here it has 200 needles, 2,048 bytes of memory unless `new` is told otherwise, and 16-bit addresses.
- **Should a long float keep a pattern out of the machine?** The spec says only that floats are reported, so `add` warns and stores the pattern. A float is long if it passes more than 5 stitches, unless `--max-float` says otherwise.
- **Is a yarn that rests for some rows a float?** Here it isn't. It waits at the edge, and isn't behind any stitches, so only the side-to-side join is measured.

## Rules that must always hold
1. Every stitch in a row is knitted by exactly one pass, in its charted color.
2. No float is missed or reported shorter than it is, even where it crosses the join between repeats.
3. A pattern is refused for lack of room only if it won't fit after free space is gathered, and a refusal leaves the image unchanged.
4. Adding or removing a pattern never harms another: no two share a byte, and none shares one with the directory.
5. A stored pattern is drawn just as it was charted.
6. A crash or a second run never leaves half an image, and a damaged image is never drawn or saved over.
