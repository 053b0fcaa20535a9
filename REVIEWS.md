# Reviews

## 2027-01-08, at e100289

### What was tried
- 25,000 random maps, read back by a separate reader, with tile sizes from 1 to a billion, corners on tile edges and at the grid's limits, and tight size limits. Fills, courses, exit codes and `sketch --names` (against a model of the ticket and rule 9) all agreed, with no panic.
- Every Unicode code point in a name. Every row kept its length.
- A map cut short at each byte, and with a bit flipped in each byte. Each command refused it or gave the right answer.
- Odd JSON in features and rules; `--out` as a link, a pipe, a folder, the input or the rules; six builds to one file at once; and README.md's examples.
- A coast of 3 million points, a sea with 200,000 islands, a million sights, and a road across the whole grid at 31 zooms.

### Bugs

**1. Where a sea's rings lie side by side, open water can crack along the seam, and those tiles aren't shared.** Build this with `--max-zoom 0 --tile-size 64`. The two rings have the very same corners along their seam, and together fill the whole square.

```
{"id":1,"kind":"sea","importance":1,"area":[[[0,0],[100,0],[98,64],[98,128],[100,192],[0,192]],[[192,0],[192,192],[100,192],[98,128],[98,64],[100,0]]]}
```

- Right: `9 tiles at zooms 0 to 0, stored as 1 distinct`, as for the same square in one ring. README.md says that a sea's rings "may lie side by side", and that tiles which an area wholly covers draw it alike. Rule 5 says that open sea is stored once.
- Got: `stored as 4 distinct`. `inspect` of 0/1/1 shows `move 34,0 line 35,64 0,64 0,0 close` and `move 64,64 line 34,64 35,0 64,0 close`. That leaves unfilled slivers in open water, and a shore that a viewer would draw there. Nothing is reported.

It happens with the default options too. A square sea from 0 to 1048576 takes 3,187 bytes and 1 distinct tile as one ring. Split in two along `x = round(524288 + 100000 * sin(y / 100000))`, with a corner at every 512 of y, it takes 49,724 bytes and 491 distinct tiles.

`--tolerance 0` cures those two, but not this one, where two rings meet halfway along a slanting side of a third. It gives 127 distinct tiles in place of 1, with or without that option.

```
{"id":1,"kind":"sea","importance":1,"area":[[[0,0],[300001,0],[700003,1048576],[0,1048576]],[[300001,0],[1048576,0],[1048576,524288],[500002,524288]],[[500002,524288],[1048576,524288],[1048576,1048576],[700003,1048576]]]}
```

**2. Small: a steep line can cross a tile's edge far from its true crossing.** Build `{"id":1,"kind":"road","importance":1,"line":[[4095,0],[4097,40960]]}` with `--max-zoom 0`.

- Right: it meets x = 4096 at y = 20480, so it's in tiles 0/0/0 to 0/0/4. NOTES.md says "A crossing is rounded to the nearest unit."
- Got: it meets the edge at y = 12288, and the map has no tile 0/0/3 or 0/0/4. A hazard on `[[4095,0],[4096,40960]]` is likewise missing from 0/0/5 to 0/0/9, which it passes through.

The line is still unbroken and within a unit of its course, along the next tile's edge. So the owner may prefer to change the note.

### For the owner to decide
Each of these was seen, and is allowed or isn't ruled out.

- **A name can seem to belong to the wrong symbol.** At tile size 16 and `--width 16`, a nameless shelter at `[1,4]` and the hazard "Mine Shaft" at `[14,4]` give `S[Mine Shaft]!`, which reads as a shelter's name. A sight under a hazard's line gives `![Old Mill]`. Both follow the ticket.
- **A hut well inside a hazard's area isn't named,** at width 32 or 2000, though the ticket would name it. It's counted as having no room. This is the open question in NOTES.md.
- **A part of a sight's area can vanish unlisted,** as a lake's can. With rings `[[0,0],[40,0],[40,40],[0,40]]` and `[[100,0],[104,0],[104,4],[100,4]]` at `--max-zoom 2 --tile-size 16`, the second is nowhere at zoom 0, and `omitted` is empty. Given as a feature of its own, it couldn't vanish. NOTES.md allows this, but the owner's answer named only lakes, forests and seas.
- **Time grows with rules times features.** A million sights built in 13 s with no rules, and in 113 s with 10,000 rules like `{"where":{"name":"place 100"},"from":0}`. That matters only if rules are generated from a list.
- **`inspect` shows a direction mark as U+FFFD,** inside what looks like exact JSON. So a Hebrew or Arabic name that has one can't be copied from there into a `where`.
- **`list MAP >/dev/full` exits with 101,** which isn't among README.md's codes. It does say that it couldn't write.
