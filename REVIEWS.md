# Reviews

## 2027-01-07, at 028b880
**No bug found.**

### What I tried
All of it was on the built program.
- About 12,000 random additions, replacements, pieces and removals, against a separate model. Exit codes, saved bytes, placement, gathering, the fewest yarn changes and the tables of `draw`, `passes`, `floats` and `list` all agreed.
- 3,600 images with one byte altered and the checksum put right. None caused a panic, and none that `list` called damaged was drawn or saved over. Also a handmade image with an empty pass, a split yarn, stray bits and a piece that uses them.
- Charts and plans with byte order marks, CR LF, tabs, emoji, control characters, `=` in names, repeated lines, and numbers at and past their limits. Names such as `-`, `--` and `help`, and a chart that starts with `KNT1`.
- An image cut short, an image given as a chart and the reverse, symbolic and dangling links, `draw` piped into `add`, and output to a full disk.
- 120 runs at once, some through a link: none was lost. 95 replacements killed partway: each left the old image or the new one.
- Full 65,535-byte images (1,180 pieces of 2,000 rows, or 1,400 bands), and a chart of 200 by 50,000. No command took 2 seconds.

### For the owner to decide
Each of these is as a ticket, README.md or NOTES.md says, but could hurt a user. The worst is first.

1. **Should a replacement warn when it gives a piece a long float?** Store `p` with the lines `.#.#.#.` and `#.#.#.#`, and a piece with `needles 11` and `p 2 on .`. Its longest float is 1. Replace `p` with `#######` and `#.#.#.#`. That prints nothing and exits with 0, but the piece now has a float of 7, which `piece` would have warned of.
2. **Should a strand from one row to the next count as a float?** In a piece of 20 needles, row 1 has `#` only on needle 1, and row 2 only on needle 20. `passes` shows those two passes one after the other, with no yarn change, so the yarn has to cross 18 needles. `floats` says "no floats". The owner has settled that a resting yarn isn't a float, but this one doesn't rest.
3. **Should a key that's typed with another sign be refused?** A chart with the lines `#:red`, `.:tan`, an empty one, `#...#` and `.###.` is stored as four rows, with no warning. `#＝red`, with a full-width sign, is read as a row too. It only happens if those lines are just as wide as the rows.
4. **Should names that look the same clash?** With `a = red`, `b = red` followed by a zero-width space, `. = cream` and the row `a.b.b.b.`, red is two yarns, and `floats` lists a red float of 7. `écru` with its accent encoded in two ways is two names as well.
5. **Should there be a way to rename a yarn that a piece's patterns share?** If two of them have `# = red`, replacing either with `# = navy` is refused for the clash with the other. Nothing is lost, but the shop has to remove the piece first, or go by way of a chart with no key. This follows from the open question in NOTES.md.
