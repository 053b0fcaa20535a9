# tourtiles

tourtiles makes maps that work where travelers have no signal. It cuts roads, lakes and sights into tiles at several zoom levels, and writes them all to one file. If a tile is too large, its least important features are left out, but shelters and hazard warnings never are.

## Make a map

The input has one feature on each line. This is a shelter from examples/island.jsonl:

```
{"id":10,"kind":"shelter","importance":5,"point":[2800,1750],"properties":{"name":"Ridge Hut","beds":12}}
```

Run `stet build`, which writes the program to tmp/main. Then make the island's map, with tiles of at most 400 bytes, and ask what was left out:

```
$ tmp/main build examples/island.jsonl -o tmp/island.map --tile-size 256 --limit 400
wrote 14397 bytes: 329 tiles at zooms 0 to 4, stored as 172 distinct
left 1 feature out of crowded tiles

$ tmp/main omitted tmp/island.map
0/0/0: sight 9, importance 10, "Standing Stone"
```

A tile is named `ZOOM/X/Y`. You can sketch one, and the `S` here is that shelter:

```
$ tmp/main sketch tmp/island.map 1/1/0 --width 48
+------------------------------------------------+
|~~~~~~~~~~~~~~~~~~~~~~~~~~~~~~~~~~~~~~~~~~~~~~~~|
|~~~~~~~~~~~~~~~~~~~~~~~~~~~~~~~~~~~~~~~~~~~~~~~~|
|~~~~~~~~~~~~~~~~~~~~~~~~~~~~~~~~~~~~~~~~~~~~~~~~|
|~~~~~~~~~~~~~~~~~~~~~~~~~~~~~~~~~~~~~~~~~~~~~~~~|
|~~~~~~~~~~~~~~~~~~~~~~~~~~~~~~~~~~~~~~~~~~~~~~~~|
|~~~~~~~~~~~~~~~~~~~~~~~~~~~~~~~~~~~~~~~~~~~~~~~~|
|~~~~~~~~~~~~~~~~~~~~~~~~~~~~~~~~~~~~~~~~~~~~~~~~|
|~~~~~~~~        ~~~~~~~~~~~~~~~~~~~~~~~~~~~~~~~~|
|~~~~                   ~~~~~~~~~~~~~~~~~~~~~~~~~|
|                          ~~~~~~~~~~~~~~~~~~~~~~|
|              ...          ~~~~~~~~~~~~~~~~~~~~~|
|####      ....   ..     !    ~~~~~~~~~~~~~~~~~~~|
|    #####.         ...  !!!!  ~~~~~~~~~~~~~~~~~~|
|        #            .  !!!!!  ~~~~~~~~~~~~~~~~~|
|         #           .  !!!!    ~~~~~~~~~~~~~~~~|
|         #           .  !!!!   ~~~~~~~~~~~~~~~~~|
|          #           .  !!!   ~~~~~~~~~~~~~~~~~|
|oo        #           .        ~~~~~~~~~~~~~~~~~|
|ooooo      #        ..        ~~~~~~~~~~~~~~~~~~|
|ooooo      #      ..          ~~~~~~~~~~~~~~~~~~|
|oooo       #     S           ~~~~~~~~~~~~~~~~~~~|
|oooo      #                  ~~~~~~~~~~~~~~~~~~~|
|ooo       #                   ~~~~~~~~~~~~~~~~~~|
|ooo      #                    ~~~~~~~~~~~~~~~~~~|
+------------------------------------------------+
~ sea  o lake  . trail  # road  ! hazard  S shelter
```

## Reference

### The input

Each line is a JSON object with these fields. Blank lines and a byte-order mark are skipped.

| Field | Value |
|-|-|
| `id` | A whole number from 0, different for each feature |
| `kind` | `sea`, `forest`, `lake`, `river`, `trail`, `road`, `sight`, `hazard` or `shelter` |
| `importance` | A whole number. Higher is kept longer, so rank the sea and main roads high |
| `point`, `line` or `area` | Just one of: `[x,y]`, a list of points, or a list of rings of points. Where two rings of an area overlap, there's a hole |
| `properties` | Optional: an object of strings, numbers and booleans. `omitted` shows the one called `name` |

Coordinates are whole numbers within a billion of zero. x grows to the east, and y to the south.

The first bad line stops the build, with `line N:` and the reason. A field that's null counts as missing. A line with half of a surrogate pair in any string or key, such as `"a\ud800b"`, is refused, here or in the rules.

An input with no features is refused. So a command that feeds `build -` and prints nothing leaves the old map as it was.

### Building

`build FEATURES -o MAP` makes a map, and reads standard input if FEATURES is `-`.

| Option of `build` | Default | Meaning |
|-|-|-|
| `--max-zoom` | 4 | The deepest zoom, up to 30 |
| `--tile-size` | 4096 | Units across a tile |
| `--tolerance` | 1 | How many of a zoom's units simplifying may move a line. Shelters and hazards are only rounded to the zoom's grid |
| `--limit` | 65536 | The most bytes for one tile |
| `--rules` | none | A file of rules for what shows at which zooms |

The deepest zoom has the input's own grid, and each zoom above it halves every coordinate. At each zoom, tile `ZOOM/X/Y` has its north-west corner at X and Y times the tile size. X and Y may be negative.

A build replaces an existing file only if it's empty or begins with `TOURMAP1`, as a map does, so a map that's damaged further in can be rebuilt. A link counts as the file that it leads to.

FORMAT.md describes the file, for anyone who writes a viewer. A build works in memory: a million features (340 MB) at nine zooms took 42 seconds and 1.6 GB. It also needs room for each tile that a line or a shore crosses: a sea across the whole grid took 7 seconds and 0.5 GB with the default options, and smaller tiles take more in proportion. A sea of a million side-by-side cells took 5 seconds and 0.9 GB.

### Areas

The rings of an area may lie side by side. A *seam* is a stretch where its sides lie exactly on one another, with its own filled ground on both sides, whether or not their corners match. A seam is no part of the outline: it isn't drawn, takes no room and loses no ground. Rings that only nearly meet aren't joined, and nor are separate features. A stretch with blank ground on both sides, such as a spike or the join between two holes, isn't a seam, so a hazard's or a river's still shows.

Give a sea as one feature, with as many rings as it needs. A tile holds its features' ids, so separate seas share no tiles, and a sea that's split into many features takes far more room.

A road, a trail, a river, a shelter or a hazard has a line wherever it's too thin to fill. Any other area that's too thin to fill at some zoom shows there as a line or a dot. If simplifying leaves it with nothing to fill but its own holes, it shows as it would without them.

These things can be lost without being listed as left out:
- If some of a lake, a forest, a sea or a sight is still filled, its thin or small parts may go, and a hole in one of those may then be drawn as filled.
- Holes that lie side by side aren't joined, so an island that's made of narrow rings can vanish when zoomed out. Give an island as one ring.
- A sliver of a hole along a tile's edge may go undrawn, even in a hazard.

### Looking at a map

`list MAP` prints every tile with its size. `omitted MAP` prints what was left out, and `omitted MAP TILE` covers just one tile. In their output, `4/0..15/2` means columns 0 to 15 of a row. `inspect` prints all that a tile holds:

```
$ tmp/main inspect tmp/island.map 4/10/6
4/10/6: 81 bytes, stored as #103
pool: ["name", "Ridge Hut", "beds", 12, "Ridge Path", "paved", false]
shelter 10, importance 5
  "name": "Ridge Hut"
  "beds": 12
  move 240,214
trail 6, importance 30
  "name": "Ridge Path"
  "paved": false
  move 256,194 line 240,214
```

In a sketch, a shelter or a hazard covers all else in its character, and a character that has both shows `$`. `sketch --names` names each sight, shelter or hazard that's a single dot in the tile, from the string or number that the tile stores as its `name`:

```
$ tmp/main sketch tmp/island.map 0/0/0 --width 32 --names
+--------------------------------+
|~~~~~~~~~~~~~~~~~~~~~~~~~~~~~~~~|
|~~~~~~~~~~~~~~~~~~~~~~~~~~~~~~~~|
|~~~~~~~~~~~~~~~~~~~~~~~~~~~~~~~~|
|~~~~~~~~    #####  ...  !~~~~~~~|
|~~~~~~~ ####     ###  ..!!~~~~~~|
|~~~~~~  #  oooooo  #   .!!~~~~~~|
|~~~~~~  # [Ridge Hut]S.   ~~~~~~|
|~~~~~~~ #  ooooooo #     ~~~~~~~|
|~~~~~~ #     o=o  ##^^^^^  ~~~~~|
|~~~~~  #     *[Old Mill]^^ ~~~~~|
|~~~~~~ #   ##  ==   ^^^^^ ~~~~~~|
|~~~~~~~ ###  ~~=~~   ^^^ ~~~~~~~|
|~~~~~~~~~~*[Lighthouse]~~~~~~~~~|
|~~~~~~~~~~~~~~~~~~~~~~~~~~~~~~~~|
|~~~~~~~~~~~~~~~~~~~~~~~~~~~~~~~~|
|~~~~~~~~~~~~~~~~~~~~~~~~~~~~~~~~|
+--------------------------------+
~ sea  ^ forest  o lake  = river  . trail  # road  * sight  ! hazard  S shelter
```

Dots are taken in the order that `inspect` lists them. A name goes directly right of its dot if there's room, or else directly left. There's no room where it would run past the frame, overlap or touch an earlier name in its row, or cover a shelter or a hazard. Where dots share a character, only the first can be named. If any names are left off, a line such as `no room for 3 names` follows the legend, and a greater `--width` may make room.

Each Unicode code point counts as one character, so wide or combining letters can put a row out of line. A control character shows as U+FFFD.

### Rules

With no rules, every feature is at every zoom with all its properties, unless it's dropped for size. `--rules FILE` holds things back until a later zoom. The file has a JSON object on each line, and may have blank lines and a byte-order mark too. These are examples/island-rules.jsonl:

```
{"where":{"name":"Lighthouse"},"from":0}
{"kind":"sight","from":3}
{"below":40,"from":2}
{"properties":["name"],"from":1}
{"properties":["*"],"from":4}
```

The lighthouse always shows, other sights show from zoom 3, and anything else that's minor shows from zoom 2. Names are stored from zoom 1, and other properties only at zoom 4.

```
$ tmp/main build examples/island.jsonl -o tmp/island.map --tile-size 256 --limit 400 --rules examples/island-rules.jsonl
wrote 13675 bytes: 329 tiles at zooms 0 to 4, stored as 172 distinct
rule 1: 1 feature
rule 2: 2 features
rule 3: 1 feature
rule 4: 9 features
rule 5: 4 features
```

The summary names each rule by its line, and counts the features for which it decided the feature itself or at least one property. So a rule with 0 does nothing.

| Field | Meaning |
|-|-|
| `from` | Required: the first zoom to show at, from 0 to 30. Any beyond the deepest zoom counts as the deepest |
| `kind` | Matches features of this kind, which can't be `shelter` or `hazard` |
| `below` | A whole number. Matches features whose importance is less |
| `where` | An object of strings, numbers and booleans. Matches features that have all these properties in the input, with the same types and values. Numbers compare as written, so `4.5` isn't `4.50` |
| `properties` | A list of one or more names, in which `"*"` stands for every name. Makes this a rule about those properties, and not about the feature itself |

A rule matches a feature that meets all of its conditions, but never a shelter or a hazard. The first matching rule without `properties` decides a feature's first zoom, and the first matching rule that names a property decides that property's. Whatever no rule decides is there from zoom 0.

What's held back takes no room, and isn't counted or listed as left out. A tile that only held-back features would reach isn't in the map. `omitted` still names a feature that's dropped for size where its name is held back.

The first bad line stops the build, with `rules line N:` and the reason. A rule is bad if any of its fields is null.

### Exit codes

| Code | Meaning |
|-|-|
| 0 | The command succeeded. |
| 1 | There's a bad feature or none at all, a bad rule, a damaged map or no such tile. |
| 2 | The command line is bad, `--out` isn't a map, or an input or a rules file can't be read. |
| 3 | The map can't be written, or `--out` can't be read to tell what it is. |
| 4 | **The map was written, but some tile is over the limit** with only shelters and hazards left. Those tiles are stored whole, named on standard error and marked by `list`. |

## What's proved, and what's only tested

These are proved of every build that finishes, at every zoom. An area's outline is what's left once its seams are taken out.
- **No road, trail or river has a gap** in its line or outline, from its first zoom on, except in a tile that lists it as left out. It leaves each tile at the very point where it enters the next. It takes each bend of a simplified line that's within the tolerance of the input's points, as rounded to the zoom's grid.
- **No shelter or hazard is lost.** Its point, line or outline is in the map with all its properties, and is only rounded to the zoom's grid.
- **No feature vanishes altogether.** Before its first zoom, no tile holds or lists it. From then on it has at least one piece, and just the tiles that get a piece hold it or list it as left out. An area may still lose detail, as "Areas" says.
- **The first matching rule decides** when a feature or a property is due, and a tile stores just the due properties, in order. No rule changes what a tile of the deepest zoom starts with.
- **Less important features go first,** apart from shelters and hazards. Nothing goes from a tile that fits, and a thinned tile wouldn't fit with its most important loss put back.
- **A tile that's still over the limit has only shelters and hazards.** Just those tiles get a warning, and the build's code is 4 if there are any and 0 if not.
- **Tiles with the same bytes are stored once,** and a tile's one entry in the index leads to its own bytes.
- **A build saves only the map that it has just made,** from all of an input that has features, and nothing else changes a file. It replaces a file only if that was empty or began as a map does, just before the save. What another program writes there during the save can still be lost.

Those proofs don't show that a build finishes, and they rest on four jobs that are only tested:
- **Reading the input and the rules.** The proofs start from the features and rules as they were read.
- **Finding seams.** It's proved only that taking them out changes nothing but an area's shape, and leaves it a ring.
- **Filling areas, even hazards.** A stretch of outline counts as being in the map if the program judges it to be the edge of the fill. That judgment is only tested too, and a sliver of a hole can pass it.
- **Reading the map back.** The proofs show that the right tiles, index and dropped ids are encoded and saved, but not that those bytes read back.

Of a sketch, it's proved that nothing hides a shelter or a hazard once it's marked, and that every row keeps its number of characters. It's also proved that a name is written whole beside its own dot, on the right if there's room, or is counted as having no room. Which characters a shape marks, which dots and names are tried, and that the count isn't too high are only tested.

These are only tested too, mostly on generated shapes and maps:
- A cut line takes its bends in order, and stays within a unit of its course.
- Open sea comes out with the same bytes in each tile, and an area takes time for its shore and not for its open water.
- A feature that's in the map draws something, and is in no tile twice. The order of the input doesn't change the map.
- Rules change neither the deepest zoom's bytes nor what's dropped there. They leave no empty tile behind, and a dropped feature keeps its name.
- A crash or a failing disk leaves the old map or the new one, a build doesn't write over its input, and a damaged map is refused.
- The commands print the right text, including warnings and sketches, and exit with the right code.

A second reader, written from FORMAT.md, checks the promises and the fills again on a map of 20,000 features. As the program runs, it checks the checksum of each part of a map that it reads, and it stops if its arithmetic or an index goes out of range.
