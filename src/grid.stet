// The tiles of one zoom level. Tile 0/0 has its north-west corner at the origin.
import ./geometry { Point, Side, max_coordinate }

pub type TileSize = Int where 1 <= it <= max_coordinate

// Which tile. A tile includes all four of its edges, and shares them with its neighbours.
pub data Cell { column: Int, row: Int }

// Tiles that are side by side in a row, including the last.
pub data Run { row: Int, first_column: Int, last_column: Int }

pub fn Run.of(cell: Cell) -> Run {
  Run { row: cell.row, first_column: cell.column, last_column: cell.column }
}

pub fn Run.has(self, cell: Cell) -> Bool {
  cell.row == @row and @first_column <= cell.column <= @last_column
}

pub fn Run.is_followed_by(self, next: Run) -> Bool {
  next.row == @row and next.first_column == @last_column + 1
}

// Measures a point from the tile's north-west corner.
pub fn Cell.local(self, point: Point, size: TileSize) -> Point {
  Point { x: point.x - @column * size, y: point.y - @row * size }
}

// Whether a side, measured from a tile's corner, lies along an edge of it.
pub fn is_along_border(side: Side, size: TileSize) -> Bool {
  (a, b) = (side.from, side.to)
  (a.x == b.x and (a.x == 0 or a.x == size)) or (a.y == b.y and (a.y == 0 or a.y == size))
}
