# The map file

A *number* is unsigned LEB128, and a *signed* number is zigzag-coded first (0, -1, 1, -2 become 0, 1, 2, 3). A *text* is a number of bytes, and then that much UTF-8. A *list* is a count, and then that many items.

The file has a header, the index, and a body. To show a tile, read the first two and one block of the body.

## The header

The 8 bytes `TOURMAP1`, the index's size in 8 bytes, and its CRC-32 in 4. Both are little-endian.

## The index

A *block* is three numbers: an offset in the body, a size, and the CRC-32 of those bytes.

1. Four numbers: the deepest zoom, the tile size, the tolerance and the size limit.
2. A list of blocks, one for each stored tile. No two hold the same bytes.
3. The block of the omissions.
4. A list of entries, in order of zoom, row and column. Each has a zoom (a number), a row, a first column and a last column (all signed), and the position of the stored tile that all of those columns show (a number). A tile with no entry is blank.

## The omissions

1. A list of the features that were dropped from any tile, each with its id, kind and importance as in a tile, and its name (a text, which may be empty).
2. A list of the entries that lost features, each with its position in the index (a number), and a list of ids.

## A tile

1. The pool: a list of texts, with no repeats. Each begins with a letter for its type: `s` and a string, `n` and a number as JSON writes it, `t` for true, or `f` for false.
2. A list of features, each with:
   - its id (a number)
   - its kind (a number): 0 sea, 1 forest, 2 lake, 3 river, 4 trail, 5 road, 6 sight, 7 hazard, 8 shelter
   - its importance (signed)
   - a list of properties, each the pool positions of a key and of a value
   - its drawing steps

A step is the number `4 * count + code`, and then `count` points. Each point is a signed x and y, measured from the one before. For each feature the pen starts at the tile's north-west corner, and it stays from 0 to the tile size on both axes.

| Code | Step | Count | Meaning |
|-|-|-|-|
| 1 | move | 1 | Starts a stroke. With no line after it, it's a dot. |
| 2 | line | any | Continues the stroke through each point. |
| 3 | close | 0 | Makes the stroke a ring. A place is filled if it's inside an odd number of the feature's rings. |
| 0 | end | 0 | Ends the feature. |

A ring's sides along the tile's border may be where it was cut, so don't draw those as a shore.
