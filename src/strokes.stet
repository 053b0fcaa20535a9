// Cuts lines and dots into tiles.
import ./bands
import ./geometry { Stroke }
import ./grid { Cell, TileSize }

// A part of a stroke that stays in one tile. Its points are measured from that tile's corner.
pub data Stretch { cell: Cell, points: Stroke }

// Returns the stretches in the order that the stroke passes through them.
pub fn cut(stroke: Stroke, size: TileSize) -> List<Stretch> {
  var stretches = List<Stretch>()
  for row in bands.slice(stroke, :y, size) {
    for column in bands.slice(row.points, :x, size) {
      cell = Cell { column: column.band, row: row.band }
      stretches.push(Stretch { cell, points: column.points.map(point => cell.local(point, size)) })
    }
  }

  stretches
}
