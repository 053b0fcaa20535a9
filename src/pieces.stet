// Works out what one feature draws in each tile of a zoom level.
import ./areas
import ./features { Feature }
import ./geometry { Ring, Shape, Stroke }
import ./grid { Cell, Run, TileSize }
import ./shore { Shore }
import ./simplify { Halvings, Tolerance }
import ./strokes { Stretch }
import ./thin_areas

// The feature draws this shape in each tile of the run. So a sea needs time and memory for its
// coast, and hardly any for its open water.
pub data Piece { run: Run, shape: Shape }

// The route leads from one end of the line to the other with no gap, and each stretch is in its own
// tile. It passes through every bend of a line that's within the tolerance of this one.
pub spec fn follows(
  route: [Stretch],
  line: Stroke,
  halvings: Halvings,
  tolerance: Int,
  size: Int,
) -> Bool {
  any simple: Stroke {
    simplify.is_faithful(simple, line, halvings, tolerance)
      and strokes.is_route(route, simple, size)
  }
}

// Whether the line is one of the shape's strokes, or goes once around one of its rings.
pub spec fn is_course_of(line: Stroke, shape: Shape) -> Bool {
  shape.strokes.has(line) or any ring in shape.rings { line == ring + [ring[0]] }
}

// Whether a shape has these points as a line, or as the edge of what it fills.
pub spec fn traces(shape: Shape, points: Stroke) -> Bool {
  shape.strokes.has(points) or (not shape.rings.is_empty() and Shore.of(shape.rings).has(points))
}

spec fn have(pieces: [Piece], cell: Cell, shape: Shape) -> Bool {
  any piece in pieces { piece.run.has(cell) and piece.shape == shape }
}

pub spec fn is_drawn(stretch: Stretch, pieces: [Piece]) -> Bool {
  any piece in pieces {
    piece.run.has(stretch.cell) and piece.shape.strokes.has(stretch.points)
  }
}

pub spec fn is_traced(stretch: Stretch, pieces: [Piece]) -> Bool {
  any piece in pieces {
    piece.run.has(stretch.cell) and traces(piece.shape, stretch.points)
  }
}

pub spec fn draw_just(pieces: [Piece], route: [Stretch]) -> Bool {
  every stretch: Stretch { is_drawn(stretch, pieces) == route.has(stretch) }
}

spec fn is_filed(stretch: Stretch, by_cell: Map<Cell, List<Stroke>>) -> Bool {
  by_cell.get(stretch.cell) is some(here) and here.has(stretch.points)
}

// A route along the line is filed. If the line is alone, nothing else is.
spec fn has_route(
  by_cell: Map<Cell, List<Stroke>>,
  line: Stroke,
  is_alone: Bool,
  size: Int,
) -> Bool {
  any route: List<Stretch> {
    strokes.is_route(route, line, size)
      and (every stretch in route { is_filed(stretch, by_cell) })
      and (not is_alone
        or every stretch: Stretch { is_filed(stretch, by_cell) == route.has(stretch) })
  }
}

fn strokes_by_cell(all_strokes: [Stroke], size: TileSize) -> Map<Cell, List<Stroke>> {
  claim every line in all_strokes { has_route(result, line, all_strokes.size == 1, size) }

  var by_cell = Map<Cell, List<Stroke>>()
  for done, stroke in all_strokes {
    invariant done > 0 or by_cell.is_empty()
    invariant every line in all_strokes[..done] {
      has_route(by_cell, line, all_strokes.size == 1, size)
    }

    spec earlier = by_cell
    route = strokes.cut(stroke, size)
    for at, stretch in route {
      invariant every other: Stretch {
        is_filed(other, by_cell) == (is_filed(other, earlier) or route[..at].has(other))
      }

      by_cell.get_or_insert(stretch.cell, []).push(stretch.points)
    }

    prove has_route(by_cell, stroke, all_strokes.size == 1, size)
  }

  by_cell
}

// Leaves out the strokes that only trace the edge of filled ground.
fn strokes_beyond(fill: [Ring], take candidates: List<Stroke>) -> List<Stroke> {
  claim every stroke: Stroke {
    result.has(stroke) == (candidates.has(stroke) and not Shore.of(fill).has(stroke))
  }

  shore = Shore.of(fill)
  candidates.retain(stroke => not shore.has(stroke))
  candidates
}

spec fn are_real(pieces: [Piece]) -> Bool {
  every piece in pieces { piece.run.first_column <= piece.run.last_column }
}

fn add_piece(edit pieces: List<Piece>, run: Run, take shape: Shape) {
  require run.first_column <= run.last_column
  proved require are_real(pieces)
  claim are_real(pieces)
  claim every place: Cell, drawn: Shape {
    have(pieces, place, drawn)
      == (have(old pieces, place, drawn) or (run.has(place) and drawn == shape))
  }

  if pieces.last() is some(last) and last.run.is_followed_by(run) and last.shape == shape {
    pieces[pieces.size - 1].run.last_column = run.last_column
  } else {
    pieces.push(Piece { run, shape })
  }
}

fn cut_shape(fill: [Ring], lines: [Stroke], size: TileSize) -> List<Piece> {
  claim are_real(result) and (lines.is_empty() or not result.is_empty())
  claim every line in lines {
    any route: List<Stretch> {
      strokes.is_route(route, line, size)
        and (every stretch in route { is_traced(stretch, result) })
        and (not fill.is_empty() or lines.size > 1 or draw_just(result, route))
    }
  }

  var pieces = List<Piece>(), unplaced = strokes_by_cell(lines, size)
  spec all = unplaced
  areas.cut(fill, unplaced.keys(), size, (run, rings) => {
    invariant are_real(pieces) and (not fill.is_empty() or pieces.is_empty())
    invariant every stretch: Stretch {
      if is_filed(stretch, all) { is_filed(stretch, unplaced) or is_traced(stretch, pieces) }
    }

    invariant every stretch: Stretch {
      if is_filed(stretch, unplaced) { is_filed(stretch, all) }
    }

    var drawn = Shape { rings }
    cell = Cell { column: run.first_column, row: run.row }
    if unplaced.swap_remove(cell) is some(here) { drawn.strokes = strokes_beyond(rings, here) }
    add_piece(edit pieces, run, drawn)
  })

  for cell, here in unplaced {
    invariant are_real(pieces)
    invariant if fill.is_empty() {
      every place: Cell, drawn: Shape {
        if have(pieces, place, drawn) { drawn.rings.is_empty() }
      }
    }

    invariant every stretch: Stretch {
      if is_filed(stretch, all) {
        (is_filed(stretch, unplaced) and _rest.has(stretch.cell)) or is_traced(stretch, pieces)
      }
    }

    invariant every stretch: Stretch {
      if fill.is_empty() and is_drawn(stretch, pieces) { is_filed(stretch, all) }
    }

    add_piece(edit pieces, Run.of(cell), Shape { strokes: here })
  }

  prove every stretch: Stretch {
    if is_filed(stretch, all) { is_traced(stretch, pieces) }
  }

  prove every stretch: Stretch {
    if fill.is_empty() { is_drawn(stretch, pieces) == is_filed(stretch, all) }
  }

  pieces
}

// No two of the pieces share a tile.
pub fn cut(
  feature: Feature,
  halvings: Halvings,
  tolerance: Tolerance,
  size: TileSize,
) -> List<Piece> {
  spec is_warning = feature.kind is :shelter | :hazard
  spec allowed = if is_warning { 0 } else { tolerance }

  // Nothing vanishes, however far it's zoomed out.
  claim are_real(result) and (feature.shape == Shape {} or not result.is_empty())

  // The strokes that are drawn for a line or a point are just those of one unbroken route.
  claim every line in feature.shape.strokes {
    if feature.shape == (Shape { strokes: [line] }) {
      any route: List<Stretch> {
        follows(route, line, halvings, allowed, size) and draw_just(result, route)
      }
    }
  }

  // All of a road's, a trail's or a river's line or outline shows, and a shelter's or a hazard's
  // has no shortcuts.
  claim every line: Stroke {
    if (is_warning or feature.kind is :road | :trail | :river)
        and is_course_of(line, feature.shape) {
      any route: List<Stretch> {
        follows(route, line, halvings, allowed, size)
          and every stretch in route { is_traced(stretch, result) }
      }
    }
  }

  // A shortcut could take a hazard out of a tile that it reaches, so it gets no tolerance.
  leeway = if feature.kind.is_essential { 0 } else { tolerance }
  simple = simplify.for_zoom(feature.shape, halvings, leeway)
  thin_areas.show(feature, simple, (fill, lines) => cut_shape(fill, lines, size))
}
