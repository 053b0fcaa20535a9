# Notes

## Rules that must always hold
1. A road that crosses between two tiles meets their common edge at the same point in both.
2. A shelter or a hazard warning is never dropped, however crowded its tile. Whatever the rules file says, it's at every zoom, with all its properties and all of its true outline, which is its sides less its seams.
3. From its first zoom on, a river has no gap and loses none of its true outline, except in a tile that lists it as left out.
4. Nothing is dropped from a tile while something less important stays, apart from shelters and hazards, and nothing is dropped from a tile that fits.
5. Every tile is within the size limit or is reported, and all that was left out of it can be listed.
6. A tile shows what was put in: the same places, to within the simplification, and the same properties in the same order, apart from those that are held back.
7. Identical tiles, such as those of the open sea, are stored once.
8. Splitting an area into side-by-side rings costs no ground, and draws nothing along the seams.
9. Before its first zoom, a feature is in no tile, and isn't listed as left out. From that zoom on, every tile that it reaches shows it or lists it as left out.
10. The rules file never changes a tile of the deepest zoom, or what's listed as left out of it.
11. A failed build leaves the old map as it was, and a damaged map is refused, never misread.
12. A build never replaces a file that holds something other than a map, and never saves a map made from no features.
13. In a sketch, nothing hides a shelter or a hazard, not even a name. A name is written whole, beside its own dot, or is counted as having no room, and every row keeps its number of characters.

## Other rules
These are the ones that neither SPEC.md nor README.md gives.

### Cutting into tiles
- A point on a tile's edge, or a line along it, is in the tile to the east or south. A line that only touches an edge stays in its own tile, and one through a corner goes straight to the opposite tile.
- Zooming out rounds coordinates down, so a point is always in the tile that covers its true place.
- A line that runs within a unit of a tile's edge may cross elsewhere along it, or lie in the neighbouring tile.

### Thin areas, holes and seams
- When an area's holes go because they're all that it would fill, so does all that's within them, such as a pond on an island. For this a hole is a ring that lies wholly within others, and not a loop that a ring makes by crossing or touching itself.
- A moat that's left with nothing to fill but an island in its water shows as a line. Without any holes it would flood all that it surrounds, which rule 6 forbids.
- Where a thin part of a road, a trail, a river, a shelter or a hazard stays as a line, the rest of that stretch of outline is stored with it. That can double the feature's bytes in that tile.
- Where a seam ended along a straight shore, the outline has no corner.
- Where a hole crosses the join between two rings, the stretch inside the hole is a thin part and not a seam. Where it meets a seam, its end is rounded to the nearest unit.

### Crowded tiles
- The size limit counts a tile's own bytes, and not the index or the list of what was left out.
- Of two features that are equally important, the one with the higher id is dropped first.
- Dropping goes strictly by importance, even if that leaves room unused. So one very large feature can empty a tile of all that ranks below it, apart from shelters and hazards.
- A road that's dropped from one tile stays in its neighbours, and ends at the crowded tile's edge.
- A tile that loses all of its features is still in the map, and is empty. One that nothing reaches isn't in the map.

### Features and rules
- A feature or a rule is bad if it has an unknown field, or gives a field twice.
- Whole numbers have to fit in 64 bits, and `3.0` is one but `3e0` isn't.
- In a rule, an empty `where` is no condition, and `"*"` is a wildcard only as a whole name in `properties`.
- A rule about properties counts a feature even if that feature is held back for longer than they are.

### Files and messages
- A build refuses to write over its input, even if that comes through a pipe. An exact copy of the input is refused too.
- A build complains first that --out is the input, then that it isn't a map or can't be read, then of the rules, and only then of the features, even if their file is missing.
- A build prints its warnings before its summary. If either can't be printed, the exit code still says what became of the map.
- A command checks only the parts of a map that it reads, so one damaged tile doesn't spoil the others.

### Sketches
- The legend names each kind that's in the tile, even one that's covered. It ends with `$ shelter and hazard` just when the picture has a `$` that isn't part of a name.
- Whether a feature is a single dot goes by what the tile stores. So a line or an area that has shrunk to one point at that zoom is named, even if each of its rings left a dot there.
- Of the sights, shelters and hazards whose dots share a character, the first keeps the others from being named even if it has no name itself.
- A name may cover another sight's dot. That sight's name is then counted as having no room.
- A direction mark or a line separator in a name shows as U+FFFD. The count of names with no room has commas, as in `1,000`.
