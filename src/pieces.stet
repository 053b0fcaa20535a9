// Works out what one feature draws in each tile of a zoom level.
import ./areas
import ./features { Feature }
import ./geometry { Ring, Shape, Stroke }
import ./grid { Cell, Run, TileSize }
import ./shore { Shore }
import ./simplify { Halvings, Tolerance }
import ./strokes

// The feature draws this shape in each tile of the run. So a sea needs memory for its coast, and
// hardly any for its open water.
pub data Piece { run: Run, shape: Shape }

fn strokes_by_cell(all_strokes: [Stroke], size: TileSize) -> Map<Cell, List<Stroke>> {
  var by_cell = Map<Cell, List<Stroke>>()
  for stroke in all_strokes {
    for stretch in strokes.cut(stroke, size) {
      by_cell.get_or_insert(stretch.cell, []).push(stretch.points)
    }
  }

  by_cell
}

// Leaves out the strokes that only trace the edge of filled ground.
fn strokes_beyond(fill: [Ring], take candidates: List<Stroke>) -> List<Stroke> {
  shore = Shore.of(fill)
  candidates.retain(stroke => not shore.has(stroke))
  candidates
}

fn add_piece(edit pieces: List<Piece>, cell: Cell, take shape: Shape) {
  if pieces.last() is some(last) and last.run.is_followed_by(cell) and last.shape == shape {
    pieces[pieces.size - 1].run.last_column = cell.column
  } else {
    pieces.push(Piece { run: Run.of(cell), shape })
  }
}

fn cut_shape(shape: Shape, size: TileSize) -> List<Piece> {
  var pieces = List<Piece>(), unplaced = strokes_by_cell(shape.strokes, size)
  areas.cut(shape.rings, size, (cell, rings) => {
    var part = Shape { rings }
    if unplaced.swap_remove(cell) is some(here) { part.strokes = strokes_beyond(rings, here) }
    add_piece(edit pieces, cell, part)
  })

  for cell, here in unplaced { add_piece(edit pieces, cell, Shape { strokes: here }) }

  pieces
}

// With its outlines, an area still shows where it's too thin or too small to fill.
fn with_outlines(shape: Shape) -> Shape {
  Shape { ..shape, strokes: shape.strokes + shape.rings.map(geometry.outline) }
}

// No two of the pieces share a tile.
pub fn cut(
  feature: Feature,
  halvings: Halvings,
  tolerance: Tolerance,
  size: TileSize,
) -> List<Piece> {
  // A shortcut could take a hazard out of a tile that it reaches, so it gets no tolerance.
  if feature.kind.is_essential {
    return cut_shape(with_outlines(simplify.for_zoom(feature.shape, halvings, 0)), size)
  }

  shape = simplify.for_zoom(feature.shape, halvings, tolerance)
  pieces = cut_shape(shape, size)
  if pieces.is_empty() { cut_shape(with_outlines(shape), size) } else { pieces }
}
