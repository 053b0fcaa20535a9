# tourtiles

Cuts roads, lakes and sights into binary map tiles at several zoom levels, and writes them to one indexed file for use offline. Crowded tiles are thinned to a size limit, least important first. Shelters and hazard warnings are never dropped.

## Try it

Build it with `stet build`, which writes tmp/main. Then:

```
$ tmp/main build examples/island.jsonl -o tmp/island.map --tile-size 256 --limit 400
wrote 14397 bytes: 329 tiles at zooms 0 to 4, stored as 172 distinct
left 1 feature out of crowded tiles

$ tmp/main omitted tmp/island.map
0/0/0: sight 9, importance 10, "Standing Stone"

$ tmp/main inspect tmp/island.map 4/10/6
4/10/6: 81 bytes, stored as #103
pool: ["name", "Ridge Hut", "beds", 12, "Ridge Path", "paved", false]
shelter 10, importance 5
  "name": "Ridge Hut"
  "beds": 12
  move 240,214
trail 6, importance 30
  "name": "Ridge Path"
  "paved": false
  move 256,194 line 240,214

$ tmp/main sketch tmp/island.map 1/1/0 --width 48
+------------------------------------------------+
|~~~~~~~~~~~~~~~~~~~~~~~~~~~~~~~~~~~~~~~~~~~~~~~~|
|~~~~~~~~~~~~~~~~~~~~~~~~~~~~~~~~~~~~~~~~~~~~~~~~|
|~~~~~~~~~~~~~~~~~~~~~~~~~~~~~~~~~~~~~~~~~~~~~~~~|
|~~~~~~~~~~~~~~~~~~~~~~~~~~~~~~~~~~~~~~~~~~~~~~~~|
|~~~~~~~~~~~~~~~~~~~~~~~~~~~~~~~~~~~~~~~~~~~~~~~~|
|~~~~~~~~~~~~~~~~~~~~~~~~~~~~~~~~~~~~~~~~~~~~~~~~|
|~~~~~~~~~~~~~~~~~~~~~~~~~~~~~~~~~~~~~~~~~~~~~~~~|
|~~~~~~~~        ~~~~~~~~~~~~~~~~~~~~~~~~~~~~~~~~|
|~~~~                   ~~~~~~~~~~~~~~~~~~~~~~~~~|
|                          ~~~~~~~~~~~~~~~~~~~~~~|
|              ...          ~~~~~~~~~~~~~~~~~~~~~|
|####      ....   ..     !    ~~~~~~~~~~~~~~~~~~~|
|    #####.         ...  !!!!  ~~~~~~~~~~~~~~~~~~|
|        #            .  !!!!!  ~~~~~~~~~~~~~~~~~|
|         #           .  !!!!    ~~~~~~~~~~~~~~~~|
|         #           .  !!!!   ~~~~~~~~~~~~~~~~~|
|          #           .  !!!   ~~~~~~~~~~~~~~~~~|
|oo        #           .        ~~~~~~~~~~~~~~~~~|
|ooooo      #        ..        ~~~~~~~~~~~~~~~~~~|
|ooooo      #      ..          ~~~~~~~~~~~~~~~~~~|
|oooo       #     S           ~~~~~~~~~~~~~~~~~~~|
|oooo      #                  ~~~~~~~~~~~~~~~~~~~|
|ooo       #                   ~~~~~~~~~~~~~~~~~~|
|ooo      #                    ~~~~~~~~~~~~~~~~~~|
+------------------------------------------------+
~ sea  o lake  . trail  # road  ! hazard  S shelter
```

In a sketch, a shelter or a hazard covers all else in its character, and a character that has both shows `$`.

`sketch --names` names each sight, shelter or hazard that's a single dot in the tile, from the string or number that the tile stores as its `name`:

```
$ tmp/main sketch tmp/island.map 0/0/0 --width 32 --names
+--------------------------------+
|~~~~~~~~~~~~~~~~~~~~~~~~~~~~~~~~|
|~~~~~~~~~~~~~~~~~~~~~~~~~~~~~~~~|
|~~~~~~~~~~~~~~~~~~~~~~~~~~~~~~~~|
|~~~~~~~~    #####  ...  !~~~~~~~|
|~~~~~~~ ####     ###  ..!!~~~~~~|
|~~~~~~  #  oooooo  #   .!!~~~~~~|
|~~~~~~  # [Ridge Hut]S.   ~~~~~~|
|~~~~~~~ #  ooooooo #     ~~~~~~~|
|~~~~~~ #     o=o  ##^^^^^  ~~~~~|
|~~~~~  #     *[Old Mill]^^ ~~~~~|
|~~~~~~ #   ##  ==   ^^^^^ ~~~~~~|
|~~~~~~~ ###  ~~=~~   ^^^ ~~~~~~~|
|~~~~~~~~~~*[Lighthouse]~~~~~~~~~|
|~~~~~~~~~~~~~~~~~~~~~~~~~~~~~~~~|
|~~~~~~~~~~~~~~~~~~~~~~~~~~~~~~~~|
|~~~~~~~~~~~~~~~~~~~~~~~~~~~~~~~~|
+--------------------------------+
~ sea  ^ forest  o lake  = river  . trail  # road  * sight  ! hazard  S shelter
```

Dots are taken in the order that `inspect` lists them. A name goes directly right of its dot if there's room, or else directly left. There's no room where it would run past the frame, overlap or touch an earlier name in its row, or cover a shelter or a hazard. Where dots share a character, only the first can be named. If any names are left off, a line such as `no room for 3 names` follows the legend, and a greater `--width` may make room.

Each Unicode code point counts as one character, so wide or combining letters can put a row out of line. A control character shows as U+FFFD.

`list MAP` prints every tile with its size, and `omitted MAP TILE` covers just one tile. In both, `4/0..15/2` means columns 0 to 15 of a row. `build -` reads standard input.

A build replaces an existing file only if it's empty or begins with `TOURMAP1`, as a map does, so a map that's damaged further in can be rebuilt. A link counts as the file that it leads to.

The exit code is 0 on success, 1 for bad features or none, a bad rule, a damaged map or a tile that isn't there, 2 for a bad command line, an `--out` that isn't a map or an input or a rules file that can't be read, and 3 if the map can't be written or `--out` can't be read to tell what it is. **It's 4 if the map was written, but some tile is over the limit** with only shelters and hazards left. Those tiles are named on standard error, and marked by `list`.

## The input

One JSON object on each line, as in examples/island.jsonl:

| Field | Value |
|-|-|
| `id` | A whole number from 0, different for each feature |
| `kind` | `sea`, `forest`, `lake`, `river`, `trail`, `road`, `sight`, `hazard` or `shelter` |
| `importance` | A whole number. Higher is kept longer, so rank the sea and main roads high |
| `point`, `line` or `area` | Just one of: `[x,y]`, a list of points, or a list of rings of points. Where two rings of an area overlap, there's a hole |
| `properties` | Optional: an object of strings, numbers and booleans. `omitted` shows the one called `name` |

Coordinates are whole numbers within a billion of zero. x grows to the east, and y to the south.

A line with half of a surrogate pair in any string or key, such as `"a\ud800b"`, is refused, here or in the rules.

An input with no features is refused, even if it has blank lines or a byte-order mark. So a command that feeds `build -` and prints nothing leaves the old map as it was.

The rings of any area may lie side by side. A *seam* is a stretch where its sides lie exactly on one another, with its own filled ground on both sides, whether or not their corners match. A seam is no part of the outline: it isn't drawn, takes no room and loses no ground. Rings that only nearly meet aren't joined, and nor are separate features. A stretch with blank ground on both sides, such as a spike, isn't a seam, so a hazard's or a river's still shows. Nor is the join between two holes, so give an island as one ring.

Give a sea as one feature, with as many rings as it needs. A tile holds its features' ids, so separate seas share no tiles, and a sea that's split into many features takes far more room.

## Zooms and tiles

The deepest zoom has the input's own grid, and each zoom above it halves every coordinate. At each zoom, tile `ZOOM/X/Y` has its north-west corner at X and Y times the tile size. X and Y may be negative.

| Option of `build` | Default | Meaning |
|-|-|-|
| `--max-zoom` | 4 | The deepest zoom, up to 30 |
| `--tile-size` | 4096 | Units across a tile |
| `--tolerance` | 1 | How many of a zoom's units simplifying may move a line. Shelters and hazards are only rounded to the zoom's grid |
| `--limit` | 65536 | The most bytes for one tile |
| `--rules` | none | A file of rules for what shows at which zooms |

A lake, a forest, a sea or a sight that's too thin to fill at some zoom shows there as a line or a dot. If simplifying leaves it with nothing to fill but its own holes, it shows as it would without them. But if some other part of it is still filled, its thin parts may go, unlisted, and a hole in one of those may then be drawn as filled.

FORMAT.md describes the file, for anyone who writes a viewer. A build works in memory: a million features (340 MB) at nine zooms took 42 seconds and 1.6 GB. It also needs room for each tile that a line or a shore crosses: a sea across the whole grid took 7 seconds and 0.5 GB with the default options, and smaller tiles take more in proportion. A sea of a million side-by-side cells took 5 seconds and 0.9 GB.

## Rules

With no rules, every feature is at every zoom with all its properties, unless it's dropped for size. `--rules FILE` holds things back until a later zoom. The file has a JSON object on each line, and may have blank lines and a byte-order mark. These are examples/island-rules.jsonl:

```
{"where":{"name":"Lighthouse"},"from":0}
{"kind":"sight","from":3}
{"below":40,"from":2}
{"properties":["name"],"from":1}
{"properties":["*"],"from":4}
```

The lighthouse always shows, other sights show from zoom 3, and anything else that's minor shows from zoom 2. Names are stored from zoom 1, and other properties only at zoom 4.

```
$ tmp/main build examples/island.jsonl -o tmp/island.map --tile-size 256 --limit 400 --rules examples/island-rules.jsonl
wrote 13675 bytes: 329 tiles at zooms 0 to 4, stored as 172 distinct
rule 1: 1 feature
rule 2: 2 features
rule 3: 1 feature
rule 4: 9 features
rule 5: 4 features
```

The summary names each rule by its line, and counts the features for which it decided the feature itself or at least one property. So a rule with 0 does nothing.

| Field | Meaning |
|-|-|
| `from` | Required: the first zoom to show at, from 0 to 30. Any beyond the deepest zoom counts as the deepest |
| `kind` | Matches features of this kind, which can't be `shelter` or `hazard` |
| `below` | A whole number. Matches features whose importance is less |
| `where` | An object of strings, numbers and booleans. Matches features that have all these properties in the input, with the same types and values. Numbers compare as written, so `4.5` isn't `4.50` |
| `properties` | A list of one or more names, in which `"*"` stands for every name. Makes this a rule about those properties, and not about the feature itself |

A rule matches a feature that meets all of its conditions, but never a shelter or a hazard. The first matching rule without `properties` decides a feature's first zoom, and the first matching rule that names a property decides that property's. Whatever no rule decides is there from zoom 0.

What's held back takes no room, and isn't counted or listed as left out. A tile that only held-back features would reach isn't in the map. `omitted` still names a feature that's dropped for size where its name is held back.

The first bad line stops the build, with `rules line N:` and the reason.

## What's proved, and what's tested

Proved of every build that finishes, at every zoom. The first five are in src/promises.stet. An area's outline is what's left once its seams are taken out.
- **No road, trail or river has a gap,** from its first zoom on, except in a tile that lists it as left out. A line leaves each tile at the very point where it enters the next. It goes through each bend of a simplified line, which is within the tolerance of every point that was put in, once those are rounded to the zoom's grid. The same holds for the outline of one that's an area.
- **No shelter or hazard is lost.** Whatever the rules, the limit and the tolerance, its point, its whole line or its whole outline is in the map, with all its properties. It's only rounded to the zoom's grid.
- **No feature vanishes altogether.** From its first zoom on, each is in some tile, or is listed as left out of one. But the area of a lake, a forest, a sea or a sight may lose the parts that are too thin or small to fill, and those aren't listed.
- **A feature is held back just until its first zoom.** Before that, no tile holds or lists it. From then on, each tile that gets a piece of it does one or the other, and no other tile does. The first matching rule decides its first zoom, and each property's. A tile stores just the properties that are due, in their order.
- **No rule touches the deepest zoom.** Whatever the rules, each tile there starts with the same features and all their properties. That the size limit then drops the same ones and gives the same bytes is only tested.
- **Less important features go first.** Apart from shelters and hazards, nothing stays in a tile while something more important is dropped. Nothing goes from a tile that fits, and a thinned tile wouldn't fit with the most important of its dropped features put back.
- **An oversized tile is reported.** It has only shelters and hazards left. Once the map is saved, a warning is made with that tile's place and size, and none for any other tile. The build's code is 4 if there's a warning, and 0 if there isn't. Printing the warnings and exiting with that code are only tested.
- **Tiles with the same bytes are stored once.** The index has at most one entry for a tile, which leads to that tile's own bytes. That tiles of open sea come out with the same bytes isn't proved.
- **A build saves only the map that it has just made,** and nothing else changes a file. The map is made from all of the input, with a feature for each line that isn't blank, and never from no features.
- **Only a map is replaced.** Just before saving, the build looks at `--out`, and goes on only if it finds no regular file, an empty one or one that begins with `TOURMAP1`. What another program writes there during the save itself can still be lost.

These proofs share five gaps:
- **Reading the input.** They start from the features and rules as they were read. Splitting a file into lines, and understanding each line, are only tested.
- **Taking out seams.** It's proved that this changes nothing but an area's shape, and leaves it a ring. That it takes all of the seams and none of the true outline, and leaves an area with no seam as it was, is only tested.
- **Filling areas.** Which ground an area fills is only tested, even for a hazard. A part of an outline counts as being in the map if it's stored as a line, or if the program judges it to be the edge of the fill. That judgment is only tested too.
- **Reading the map.** They show that the right tiles, index and ids of dropped features are encoded and saved, but not that those bytes read back. Of reading, only the index's check of its tiles' bounds is proved, and looking up a tile's entry and its dropped ids.
- **Finishing.** They don't show that a build finishes.

Proved of a sketch:
- **Nothing hides a shelter or a hazard.** Once one is marked in a character, that character is its own symbol or `$`, whatever else is drawn or named.
- **A name is written whole, beside its own dot, or is counted as having no room.** No later name spoils it or covers its dot. A name that's tried goes right if there's room, or else left, and otherwise changes nothing.
- **Every row keeps its number of characters,** whatever the names.

The rest of a sketch is only tested: which characters a shape marks, finding the dots and their names, which names are tried and in what order, that the count of names with no room isn't too high, and printing the picture, the legend and that count.

Only tested, mostly on generated shapes and maps:
- A line or an outline takes its bends in order, and once cut, stays within a unit of its course between them.
- Away from its shore, an area fills the same places in the map as in the input, holes included. An outline is left undrawn only where filled ground lies along it, and an area that fills nothing becomes a line or a dot.
- Tiles that an area wholly covers draw it alike, so that open sea is shared, and cutting an area takes time for its shore and not for its open water.
- Splitting an area into side-by-side rings costs no ground, draws nothing along the seams and takes no room. An area's holes, where they're rings of their own, are never all that it fills.
- A feature that's in the map draws something. No feature is in a tile twice, and the order of the input doesn't change the map.
- Tiles, the index and the list of what was left out read back as written, and damage is refused. A second reader, written from FORMAT.md, checks the promises and the fills again on a map of 20,000 features, and compares it with one that's built with rules.
- A crash or a failing disk leaves the old map or the new one, and a build doesn't write over its input. It does replace an empty file or a damaged map.
- A tile that only held-back features would reach isn't in the map, and a dropped feature keeps its name where that's held back.
- Reading the input and the rules, the summary's count for each rule, and what the commands print.

Checked at run time: checksums, on each part of a map that's read, and arithmetic and indexes, which stop the program instead of going wrong.
