# Notes

## Open questions for the owner
- Should holes that lie side by side be joined too? Between them the ground is blank on both sides, so that's no seam, and the ticket says that an input with no seams keeps its map. So they aren't joined, and an island that's given as narrow strips can be simplified away under the sea.

## Rules that must always hold
1. A road that crosses between two tiles meets their common edge at the same point in both.
2. A shelter or a hazard warning is never dropped, however crowded its tile. Whatever the rules file says, it's at every zoom, with all its properties.
3. Nothing is dropped from a tile while something less important stays, apart from shelters and hazards, and nothing is dropped from a tile that fits.
4. Every tile is within the size limit or is reported, and all that was left out of it can be listed.
5. Identical tiles, such as those of the open sea, are stored once.
6. A tile shows what was put in: the same places, to within the simplification, and the same properties in the same order, apart from those that are held back.
7. A failed build leaves the old map as it was, and a damaged map is refused, never misread.
8. A build never replaces a file that holds something other than a map, and never saves a map made from no features.
9. In a sketch, nothing hides a shelter or a hazard, not even a name.
10. From its first zoom on, a river has no gap, except in a tile that lists it as left out.
11. Whatever the rules file says, each tile of the deepest zoom, and what's listed as left out of it, is just as it would be with no rules.
12. Before its first zoom, a feature is in no tile, and isn't listed as left out. From that zoom on, every tile that it reaches shows it or lists it as left out.
13. In a sketch with names, a name is written whole, beside its own dot, or is counted as having no room.
14. Every row of a sketch keeps its number of characters, whatever the names.
15. Splitting an area into side-by-side rings costs no ground, and draws nothing along the seams.
16. No part of a shelter's, a hazard's or a river's true outline is lost. That's all of its sides, less its seams.

## Other rules
- A point on a tile's edge, or a line along it, is in the tile to the east or south. A line that only touches an edge stays in its own tile, and one through a corner goes straight to the opposite tile.
- Zooming out rounds coordinates down, so a point is always in the tile that covers its true place.
- A cut line stays within a unit of its course. So one that runs that close to a tile's edge may cross elsewhere along it, or lie in the neighbouring tile.
- Of two features that are equally important, the one with the higher id is dropped first. The order of the input's lines doesn't change the map.
- Dropping goes strictly by importance, even if that leaves room unused. So one very large feature can empty a tile of all that ranks below it, apart from shelters and hazards.
- A road that's dropped from one tile stays in its neighbours, and ends at the crowded tile's edge.
- A map with an oversized tile is written, with that tile whole, and is reported with exit code 4.
- Tiles keep their features' ids, so separate seas share no tiles.
- An area with nothing left to fill, as when its hole rounds to its outline, becomes a line or a dot.
- When an area's holes go because they're all that it would fill, so does all that's within them, such as a pond on an island. For this a hole is a ring that lies wholly within others, and not a loop that a ring makes by crossing or touching itself.
- A moat that's left with nothing to fill but an island in its water shows as a line. Without any holes it would flood all that it surrounds, which rule 6 forbids.
- Where only a part of a road, a trail, a river, a shelter or a hazard is too thin to fill, it stays, as a line. The rest of that stretch of outline is stored with it, which can double the feature's bytes in that tile. A thin part of any other area is simplified away, and isn't listed as left out.
- Where a seam ended along a straight shore, the outline has no corner.
- Where a hole crosses the join between two rings, or two holes lie side by side, that stretch has blank ground on both sides and isn't a seam. It's a thin part, so a hazard or a river has a line there. Where it meets a seam, its end is rounded to the nearest unit.
- A tile that loses all of its features is still in the map, and is empty. One that nothing reaches isn't, and asking for it is an error.
- The size limit counts a tile's own bytes, and not the index or the list of what was left out.
- The first bad line of the input stops the build. Unknown fields and repeated ids are bad, and blank lines are skipped.
- A rule is bad if a field is null or is given twice. Its whole numbers are read as the input's are: they fit in 64 bits, and `3.0` is one but `3e0` isn't. An empty `where` is no condition, and `"*"` is a wildcard only as a whole name in `properties`.
- A rule about properties counts a feature even if that feature is held back for longer than they are.
- A build prints its warnings before its summary. If either can't be printed, the exit code still says what became of the map.
- A build refuses to write over its input, even if that comes through a pipe. An exact copy of the input is refused too.
- A build complains first that --out is the input, then that it isn't a map or can't be read, then of the rules, and only then of the features, even if their file is missing. It looks at --out again just before it saves.
- A command checks only the parts of a map that it reads, so one damaged tile doesn't spoil the others.
- A sketch's legend names each kind that's in the tile, even one that's covered. It ends with `$ shelter and hazard` just when the picture has a `$` that isn't part of a name.
- Whether a feature is a single dot goes by what the tile stores. So a line or an area that has shrunk to one point at that zoom is named, even if each of its rings left a dot there.
- Of the sights, shelters and hazards whose dots share a character, the first keeps the others from being named even if it has no name itself.
- A name never covers a shelter or a hazard, so a dot well inside a hazard's or a shelter's area isn't named, and is counted as having no room.
- A name may cover another sight's dot. That sight's name is then counted as having no room.
- A direction mark or a line separator in a name shows as U+FFFD, as a control character does. The count of names with no room has commas, as in `1,000`.
