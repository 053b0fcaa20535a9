# Notes

## Open questions for the owner
- **Should a road that's dropped from a crowded tile also go from its neighbours?** Today it stays in them, and ends at the crowded tile's edge. Removing it there would drop it ahead of less important features, which the spec forbids.
- **May a small feature use the room that a larger, more important one couldn't?** Today it may not, since less important features go first. So one very large feature can empty a tile of all that ranks below it.
- **Should a map with a tile over the limit be written at all?** Today it is, with the tile whole, and the build reports it and exits with a code of its own.

## Rules that must always hold
1. A road that crosses between two tiles meets their common edge at the same point in both.
2. A shelter or a hazard warning is never dropped, at any zoom, however crowded its tile.
3. Nothing is dropped from a tile while something less important stays, apart from shelters and hazards, and nothing is dropped from a tile that fits.
4. Every tile is within the size limit or is reported, and all that was left out of it can be listed.
5. Identical tiles, such as those of the open sea, are stored once.
6. A tile shows what was put in: the same places, to within the simplification, and the same properties.
7. A failed build leaves the old map as it was, and a damaged map is refused, never misread.
