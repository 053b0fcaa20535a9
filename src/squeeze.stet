// Narrows one row of an area, so that each run of tiles with no shore in it is cut as one tile.
import ./geometry { Point, Ring, Side }
import ./grid { Cell, Run, TileSize }

// Each run goes from one of the starts up to the next. The first stays where it is.
pub type Squeeze { starts: List<Int>, size: TileSize }

// The rings have been clipped to the row. A tile that their shore reaches, or that's among the
// singles, is a run by itself. So the shore is only moved by whole tiles, and keeps its shape.
pub fn Squeeze.of(strip: [Ring], singles: [Cell], size: TileSize) -> Squeeze {
  var starts = singles.flat_map(cell => [cell.column, cell.column + 1])
  for Side { from, to, .. } in geometry.sides(strip) {
    is_along_row = from.y == to.y and from.y % size == 0
    if is_along_row { continue }
    (west, east) = (min(from.x, to.x).floor_div(size), max(from.x, to.x).floor_div(size))
    for column in west..=east + 1 { starts.push(column) }
  }

  starts.sort()
  starts.dedup()
  Squeeze { starts, size }
}

// Where a corner of one of the rings goes.
pub fn Squeeze.apply(self, corner: Point) -> Point {
  runs_before = @starts.partition_point(start => start < corner.x.floor_div(@size))
  Point { x: (@starts[0] + runs_before) * @size + corner.x.floor_mod(@size), y: corner.y }
}

// The tiles that one tile of the narrowed row stands for.
pub fn Squeeze.run_of(self, cell: Cell) -> Run {
  at = cell.column - @starts[0]
  Run { row: cell.row, first_column: @starts[at], last_column: @starts[at + 1] - 1 }
}
