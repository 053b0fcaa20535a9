// Cuts filled areas into tiles.
import ./bands { Axis }
import ./geometry { Point, Ring, cross }
import ./grid { Cell, Run, TileSize }
import ./shore { Shore }
import ./squeeze { Squeeze }

// Clips rings to each band that they reach. A ring comes back into a band through the edge that it
// left by, so joining its sections in order closes each gap along that edge.
fn clip_to_bands(rings: [Ring], axis: Axis, size: TileSize) -> Map<Int, List<Ring>> {
  var by_band = Map<Int, List<Ring>>()
  for ring in rings {
    var clipped = Map<Int, List<Point>>()
    for section in bands.slice(geometry.outline(ring), axis, size) {
      clipped.get_or_insert(section.band, []).extend(section.points)
    }

    for band, points in clipped {
      if corners(points) is some(tidy) { by_band.get_or_insert(band, []).push(tidy) }
    }
  }

  by_band
}

// Removes repeats, spikes and points along a side. Returns none if no ring is left.
fn corners(points: [Point]) -> Ring? {
  var kept = List<Point>()
  for point in points {
    while kept.size >= 2 and cross(kept[kept.size - 2], kept[kept.size - 1], point) == 0 {
      kept.truncate(kept.size - 1)
    }

    if kept.last() != point { kept.push(point) }
  }

  // The same again, where the end joins the start.
  var first = 0, last = kept.size - 1
  while last - first >= 2 {
    if cross(kept[last - 1], kept[last], kept[first]) == 0 {
      last -= 1
    } else if cross(kept[last], kept[first], kept[first + 1]) == 0 {
      first += 1
    } else {
      return copy kept[first..last + 1]
    }
  }

  none
}

fn follows_border(ring: Ring, size: TileSize) -> Bool {
  geometry.sides([ring]).all(side => grid.is_along_border(side, size))
}

fn whole_tile(size: TileSize) -> Ring {
  [
    Point { x: 0, y: 0 },
    Point { x: size, y: 0 },
    Point { x: size, y: size },
    Point { x: 0, y: size },
  ]
}

// Writes a covered tile in one way, wherever its ring starts and whichever way it turns, so that
// tiles of open sea are identical. A ring that follows the border has four corners for each lap,
// and two laps cancel, as they do inside a large island. A tile with nothing filled gets no rings.
fn normalize(take rings: List<Ring>, size: TileSize) -> List<Ring> {
  var laps = rings.sum(ring => if follows_border(ring, size) { ring.size / 4 } else { 0 })
  rings.retain(ring => not follows_border(ring, size))

  // Where the other rings only meet at seams, together they fill none of the tile, or all of it.
  if not fills_anything(rings) {
    rings.clear()
  } else if not fills_anything(rings + [whole_tile(size)]) {
    rings.clear()
    laps += 1
  }

  if laps % 2 == 1 { rings.insert(0, whole_tile(size)) }
  rings
}

// Each point of these rings is a real corner. One that's listed only once can't be cancelled, so
// the whole shore is seldom needed.
fn fills_anything(rings: [Ring]) -> Bool {
  first = rings.first() else return false
  rings.sum(ring => ring.count(corner => corner == first[0])) == 1 or not Shore.of(rings).is_empty()
}

pub fn encloses_anything(ring: Ring) -> Bool {
  corners(ring) is some(tidy) and fills_anything([tidy])
}

// Visits the tiles that the area fills any of, with rings that are measured from a tile's corner.
// Open water comes as a run at a time, but each of the singles comes alone.
pub fn cut(rings: [Ring], singles: [Cell], size: TileSize, visit: fn(Run, List<Ring>)) {
  if rings.is_empty() { return }
  singles_by_row = singles.group_by(cell => cell.row)
  for row, strip in clip_to_bands(rings, :y, size) {
    narrow = Squeeze.of(strip, singles_by_row.get(row) else [], size)
    by_column = clip_to_bands(strip.map(ring => ring.map(corner => narrow.apply(corner))), :x, size)
    for column in by_column.keys().sorted() {
      cell = Cell { column, row }
      local: List<Ring> = by_column[column].map(ring => ring.map(point => cell.local(point, size)))
      fill = normalize(local, size)
      if not fill.is_empty() { visit(narrow.run_of(cell), fill) }
    }
  }
}
