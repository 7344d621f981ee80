# Reviews

## 2027-01-07, at 028b880
**No bug found.**

### What I tried
All of it was on the built program.
- About 12,000 random additions, replacements, pieces and removals, against a separate model. Exit codes, saved bytes, placement, gathering, the fewest yarn changes and the tables of `draw`, `passes`, `floats` and `list` all agreed.
- 3,600 images with one byte altered and the checksum put right. None caused a panic, and none that `list` called damaged was drawn or saved over. Also a handmade image with an empty pass, a split yarn, stray bits and a piece that uses them.
- Charts and plans with byte order marks, CR LF, tabs, emoji, control characters, `=` in names, repeated lines, and numbers at and past their limits. Names such as `-`, `--` and `help`, and a chart that starts with `KNT1`.
- An image cut short, an image given as a chart and the reverse, symbolic and dangling links, `draw` piped into `add`, and output to a full disk.
- 120 runs at once, some through a link: none was lost. 95 replacements killed partway: each left the old image or the new one.
- Full 65,535-byte images (1,180 pieces of 2,000 rows, or 1,400 bands), and a chart of 200 by 50,000. No command took 2 seconds.

### For the owner to decide
Each of these is as a ticket, README.md or NOTES.md says, but could hurt a user. The worst is first.

1. **Should a replacement warn when it gives a piece a long float?** Store `p` with the lines `.#.#.#.` and `#.#.#.#`, and a piece with `needles 11` and `p 2 on .`. Its longest float is 1. Replace `p` with `#######` and `#.#.#.#`. That prints nothing and exits with 0, but the piece now has a float of 7, which `piece` would have warned of.
2. **Should a strand from one row to the next count as a float?** In a piece of 20 needles, row 1 has `#` only on needle 1, and row 2 only on needle 20. `passes` shows those two passes one after the other, with no yarn change, so the yarn has to cross 18 needles. `floats` says "no floats". The owner has settled that a resting yarn isn't a float, but this one doesn't rest.
3. **Should a key that's typed with another sign be refused?** A chart with the lines `#:red`, `.:tan`, an empty one, `#...#` and `.###.` is stored as four rows, with no warning. `#＝red`, with a full-width sign, is read as a row too. It only happens if those lines are just as wide as the rows.
4. **Should names that look the same clash?** With `a = red`, `b = red` followed by a zero-width space, `. = cream` and the row `a.b.b.b.`, red is two yarns, and `floats` lists a red float of 7. `écru` with its accent encoded in two ways is two names as well.
5. **Should there be a way to rename a yarn that a piece's patterns share?** If two of them have `# = red`, replacing either with `# = navy` is refused for the clash with the other. Nothing is lost, but the shop has to remove the piece first, or go by way of a chart with no key. This follows from the open question in NOTES.md.

## 2027-01-07, at 7c95370
**No bug found.** I looked where the review above didn't, and its five questions are still open.

### What I tried
All of it was on the built program, and the mistyped charts and plans were on a release.
- Images from five earlier versions, for rule 8 of NOTES.md. All 937 patterns that they stored are listed, drawn, split into passes and measured as before, though 350 of those charts are now refused. All 1,974 altered images that an earlier version loaded still load.
- 2,500 images written from FORMAT.md by a separate model, with holes, unused and unnamed yarns, shuffled, split and empty passes, and a piece made of such patterns. The model and the program agreed on which were damaged, and on `draw`, `passes`, `floats` and `list` for the rest.
- 8,000 charts and 4,000 plans, most with random typing mistakes, against separate readers. They agreed on what's accepted, what it means, and which line is blamed.
- About 1,600 runs of `new`, `add`, `add --replace`, `piece` and `remove`, each with an error or a signal forced at one of its file calls. Each left the old image or the new one. Where it was the old one, a second try worked.
- An image that's swapped, overwritten, cut short or deleted during a save, and a link that's pointed elsewhere then. Also closed standard streams, pipes, devices and folders as images, file names of 255 bytes or not in UTF-8, options before the operands, and odd numbers.
- Images made to be slow: 2,040 patterns, 32,000 empty passes, a key of 255 long names in 1,400 bands, and a ground that's only in the last of 32,001 rows. Also a chart of 20,000 yarns, and a line of 20 MB. No command took 2 seconds.

### For the owner to decide
None of these breaks a rule that must always hold, but each could hurt a user. The worst is first, and the numbers go on from the list above.

6. **Should `--replace` say when it replaced nothing?** With `rib` stored and used by a piece, `add shop.img Rib rib2.txt --replace` prints nothing and exits with 0, just as a replacement does. It has added a second pattern, and the piece still knits the old chart. The ticket asks for this, but a slip in the name goes unnoticed.
7. **Should a piece take the fewest yarn changes?** Store `rib` with the one line `#.`, and a piece with `needles 20` and `rib 100`. It takes 199 yarn changes, where the same fabric as a chart takes 100. The ticket asks for the pattern's order in every row.
8. **Should a save that fails at its last step say that the change was made?** If the disk reports an error as the folder is synced, `add --replace` prints "the system reported an error" and exits with 2, with no warning of long floats. But the old pattern has already been replaced. The other commands that save do the same. I saw this only by forcing the error.
9. **Should a piece's drawing be usable as a chart?** With `a` as `#.`, draw the piece `needles 12`, `a 1 on .` to a file. `floats` on that file lists a float of 11 across the join, though the piece's longest is 1, since the drawing doesn't say that it's flat. If only some of a piece's symbols are named, its drawing is refused, as in "'o' isn't in the key".
10. **Should a change reach an image's other hard links?** After `ln shop.img machine.img`, an `add` to shop.img exits with 0, and machine.img still has the old contents. A symbolic link works. No document mentions this.
11. **Should a line of needle numbers be noticed?** A chart with the lines `..#..`, `.###.` and `12345` is stored as three rows of seven yarns, with no warning. It's like question 3, but such a line is always as wide as the rows. A key would catch it.
12. **Should three more blank characters be refused?** NOTES.md refuses invisible characters, but U+1D159 (null notehead), U+13441 and U+13442 (hieroglyphic blanks) are accepted as stitches. I don't count that as a bug, since Unicode doesn't class them as invisible, what they show depends on the font, and a customer is unlikely to type one.
