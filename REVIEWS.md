# Reviews

## 2027-01-08, at e100289

### What was tried
- 25,000 random maps, read back by a separate reader, with tile sizes from 1 to a billion, corners on tile edges and at the grid's limits, and tight size limits. Fills, courses, exit codes and `sketch --names` (against a model of the ticket and rule 9) all agreed, with no panic.
- Every Unicode code point in a name. Every row kept its length.
- A map cut short at each byte, and with a bit flipped in each byte. Each command refused it or gave the right answer.
- Odd JSON in features and rules; `--out` as a link, a pipe, a folder, the input or the rules; six builds to one file at once; and README.md's examples.
- A coast of 3 million points, a sea with 200,000 islands, a million sights, and a road across the whole grid at 31 zooms.

### Bugs

**1. Where a sea's rings lie side by side, open water can crack along the seam, and those tiles aren't shared.** Build this with `--max-zoom 0 --tile-size 64`. The two rings have the very same corners along their seam, and together fill the whole square.

```
{"id":1,"kind":"sea","importance":1,"area":[[[0,0],[100,0],[98,64],[98,128],[100,192],[0,192]],[[192,0],[192,192],[100,192],[98,128],[98,64],[100,0]]]}
```

- Right: `9 tiles at zooms 0 to 0, stored as 1 distinct`, as for the same square in one ring. README.md says that a sea's rings "may lie side by side", and that tiles which an area wholly covers draw it alike. Rule 5 says that open sea is stored once.
- Got: `stored as 4 distinct`. `inspect` of 0/1/1 shows `move 34,0 line 35,64 0,64 0,0 close` and `move 64,64 line 34,64 35,0 64,0 close`. That leaves unfilled slivers in open water, and a shore that a viewer would draw there. Nothing is reported.

It happens with the default options too. A square sea from 0 to 1048576 takes 3,187 bytes and 1 distinct tile as one ring. Split in two along `x = round(524288 + 100000 * sin(y / 100000))`, with a corner at every 512 of y, it takes 49,724 bytes and 491 distinct tiles.

`--tolerance 0` cures those two, but not this one, where two rings meet halfway along a slanting side of a third. It gives 127 distinct tiles in place of 1, with or without that option.

```
{"id":1,"kind":"sea","importance":1,"area":[[[0,0],[300001,0],[700003,1048576],[0,1048576]],[[300001,0],[1048576,0],[1048576,524288],[500002,524288]],[[500002,524288],[1048576,524288],[1048576,1048576],[700003,1048576]]]}
```

**2. Small: a steep line can cross a tile's edge far from its true crossing.** Build `{"id":1,"kind":"road","importance":1,"line":[[4095,0],[4097,40960]]}` with `--max-zoom 0`.

- Right: it meets x = 4096 at y = 20480, so it's in tiles 0/0/0 to 0/0/4. NOTES.md says "A crossing is rounded to the nearest unit."
- Got: it meets the edge at y = 12288, and the map has no tile 0/0/3 or 0/0/4. A hazard on `[[4095,0],[4096,40960]]` is likewise missing from 0/0/5 to 0/0/9, which it passes through.

The line is still unbroken and within a unit of its course, along the next tile's edge. So the owner may prefer to change the note.

### For the owner to decide
Each of these was seen, and is allowed or isn't ruled out.

- **A name can seem to belong to the wrong symbol.** At tile size 16 and `--width 16`, a nameless shelter at `[1,4]` and the hazard "Mine Shaft" at `[14,4]` give `S[Mine Shaft]!`, which reads as a shelter's name. A sight under a hazard's line gives `![Old Mill]`. Both follow the ticket.
- **A hut well inside a hazard's area isn't named,** at width 32 or 2000, though the ticket would name it. It's counted as having no room. This is the open question in NOTES.md.
- **A part of a sight's area can vanish unlisted,** as a lake's can. With rings `[[0,0],[40,0],[40,40],[0,40]]` and `[[100,0],[104,0],[104,4],[100,4]]` at `--max-zoom 2 --tile-size 16`, the second is nowhere at zoom 0, and `omitted` is empty. Given as a feature of its own, it couldn't vanish. NOTES.md allows this, but the owner's answer named only lakes, forests and seas.
- **Time grows with rules times features.** A million sights built in 13 s with no rules, and in 113 s with 10,000 rules like `{"where":{"name":"place 100"},"from":0}`. That matters only if rules are generated from a list.
- **`inspect` shows a direction mark as U+FFFD,** inside what looks like exact JSON. So a Hebrew or Arabic name that has one can't be copied from there into a `where`.
- **`list MAP >/dev/full` exits with 101,** which isn't among README.md's codes. It does say that it couldn't write.

## 2027-01-08, second review, at 7b37cb2

The first review's two bugs are still open, and aren't repeated here.

### What was tried
- 6,000 random maps with rules and tight limits, against a model of README.md's rules. The tiles, the summary's counts, `list`, `omitted`, the warnings and the exit codes all agreed. In 17,000 sketches, every fill, bend, shelter and hazard showed or was rightly covered.
- 4,000 damaged maps with their checksums mended, through each command that reads one. None panicked.
- A build killed during its save, a full file size quota, closed streams, `--out` changed during a build, a map read while it's rebuilt, the program piped into itself, and odd options and JSON. The only loss was of a file written during the save itself, as README.md warns.
- Areas made of many rings (strips, cells, fans and 1,000 nested ones), a staircase of a million corners, 300,000 hazards on one spot, and 300,000 properties. The slowest was the nested rings, at 37 s.

### Bugs

**1. A wide stretch of sea vanishes, unlisted, if it's made of narrow rings that lie side by side.** Build this with `--max-zoom 0 --tile-size 4`. It's a solid square, whose southern half is four strips.

```
{"id":1,"kind":"sea","importance":1,"area":[[[0,0],[8,0],[8,4],[0,4]],[[0,4],[8,4],[8,5],[0,5]],[[0,5],[8,5],[8,6],[0,6]],[[0,6],[8,6],[8,7],[0,7]],[[0,7],[8,7],[8,8],[0,8]]]}
```

- Right: 4 tiles, all of them sea, as for the same square in one ring. README.md says that a sea may have "as many rings as it needs", side by side, and that "away from its shore, an area fills the same places in the map as in the input". Rules 6 and 12 say so too. What's lost here isn't too thin to fill: it's two whole tiles.
- Got: `2 tiles` and exit code 0. `inspect` of 0/0/1 says `the map has no tile 0/0/1`, and `omitted` is empty.

It happens with the default options, and to lakes and forests too, as when they're traced from a picture row by row.
- A square sea from 0 to 131072, with its northern half in one ring and its southern half in strips 16 high, has no tile 0/0/1 or 0/1/1. So half of it is gone at zoom 0.
- With the whole square in such strips, none of it is filled at zoom 0. Tile 0/0/1 is 57,351 bytes of lines, in place of 21.
- A round lake 40,000 across, in rows 16 high with equal rows joined, loses its northern and southern ends at zoom 0, which `sketch` shows.

`--tolerance 0` cures the small example and the half-lost square.

**2. A hazard's or a river's rings that lie side by side leave lines across its filled ground, which can push a road out of the tile.** Build this with `--max-zoom 0 --tile-size 4`, as a `hazard` or a `river`.

```
{"id":1,"kind":"hazard","importance":1,"area":[[[0,0],[6,0],[6,12],[0,12]],[[6,0],[12,0],[12,12],[6,12]]]}
```

- Right: 0/1/1 is just `move 0,0 line 4,0 4,4 0,4 close`, as it is for a sea with these rings, or a hazard in one ring. README.md says "Tiles that an area wholly covers draw it alike", and NOTES.md keeps a line only for a part that's too thin to fill.
- Got: it also has `move 2,0 line 2,4` and `move 2,4 line 2,0`, which a viewer would draw.

With the default options, take a square hazard from 0 to 20000 as 10,000 cells of 200 by 200, and the road `{"id":2,"kind":"road","importance":99,"line":[[0,100],[30000,9000]]}`. The hazard wholly covers tile 2/0/0, yet that takes 81,104 bytes, is reported as over the limit, and loses the road. With the hazard in one ring it takes 35 bytes, road included. README.md invites side-by-side rings only for seas, so the owner may prefer to warn against them here.

### For the owner to decide
- **A thin lake can be replaced by its own island.** With the default options, the lake `[[0,20],[160,0],[3040,0],[3200,20],[3040,47],[160,47]]` is a line 200 long at zoom 0. Add the island `[[1590,4],[1620,20],[1590,40],[1560,20]]`, and all that's stored is `move 99,0 line 101,1 97,1 close`: the island is water, and the lake is gone, unlisted. NOTES.md lets a thin part go.
- **Seams take room in any tile that has a shore.** The 10,000 cells of bug 2, as a sea, are left out of 0/0/0 and 1/0/0 for size, and listed. In one ring, the whole map is 1,219 bytes.
- **`-o /dev/stdout` puts the summary at the end of the map.** The commands still read it, but it's longer than the summary says.
