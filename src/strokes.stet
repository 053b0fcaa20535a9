// Cuts lines and dots into tiles.
import ./bands
import ./geometry { Point, Stroke }
import ./grid { Cell, TileSize }

// As much of a stroke as stays in one tile. Its points are measured from that tile's corner.
pub data Stretch { cell: Cell, points: Stroke }

// Where one of its points is on the zoom level's grid.
spec fn Stretch.place(self, at: Int, size: Int) -> (Int, Int) {
  require 0 <= at < @points.size

  (@cell.column * size + @points[at].x, @cell.row * size + @points[at].y)
}

spec fn Stretch.start(self, size: Int) -> (Int, Int) { @place(0, size) }
spec fn Stretch.end(self, size: Int) -> (Int, Int) { @place(@points.size - 1, size) }

// A traveler who follows the stretches gets from start to end, and never meets a gap.
spec fn is_unbroken(stretches: [Stretch], start: Point, end: Point, size: Int) -> Bool {
  if stretches.size == 0 { return start == end }
  stretches[0].start(size) == (start.x, start.y)
    and stretches[stretches.size - 1].end(size) == (end.x, end.y)
    and every at in 1..stretches.size { stretches[at - 1].end(size) == stretches[at].start(size) }
}

spec fn Stretch.is_in_tile(self, size: Int) -> Bool {
  every point in @points { 0 <= point.x <= size and 0 <= point.y <= size }
}

spec fn visits(stretches: [Stretch], point: Point, size: Int) -> Bool {
  any stretch in stretches {
    any at in 0..stretch.points.size { stretch.place(at, size) == (point.x, point.y) }
  }
}

// A road leaves one tile at the very point where it enters the next. That point is in both tiles,
// so it's on their common edge. And the road takes no shortcut past a bend.
pub spec fn is_route(stretches: [Stretch], stroke: Stroke, size: Int) -> Bool {
  opaque
  stretches.size >= 1
    and is_unbroken(stretches, stroke[0], stroke[stroke.size - 1], size)
    and (every stretch in stretches { stretch.is_in_tile(size) })
    and every point in stroke { visits(stretches, point, size) }
}

// Returns the stretches in the order that the stroke passes through them.
pub fn cut(stroke: Stroke, size: TileSize) -> List<Stretch> {
  claim is_route(result, stroke, size)

  var stretches = List<Stretch>()
  rows = bands.slice(stroke, :y, size)
  for done, row in rows {
    invariant is_unbroken(stretches, stroke[0], reached(rows, done), size)
    invariant every point: Point {
      if bands.visits(rows[..done], point) { visits(stretches, point, size) }
    }

    invariant every stretch in stretches { stretch.is_in_tile(size) }

    columns = bands.slice(row.points, :x, size)
    prove bands.are_in_row(columns, row.band, size)
    for at, column in columns {
      invariant is_unbroken(stretches, stroke[0], reached(columns, at), size)
      invariant every point: Point {
        if bands.visits(rows[..done], point) or bands.visits(columns[..at], point) {
          visits(stretches, point, size)
        }
      }

      cell = Cell { column: column.band, row: row.band }
      stretches.push(Stretch { cell, points: column.points.map(point => cell.local(point, size)) })
    }
  }

  stretches
}

// Where a traveler is after the first `count` sections.
spec fn reached(sections: [bands.Section], count: Int) -> Point {
  require sections.size >= 1, 0 <= count <= sections.size

  if count == 0 { return sections[0].points[0] }
  points = sections[count - 1].points
  points[points.size - 1]
}
