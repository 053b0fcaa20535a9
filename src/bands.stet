// Slices a stroke into the rows, or the columns, of a grid. Both lines and areas are cut this way.
import ./geometry { Coordinate, Point, Stroke, interpolate }
import ./grid { TileSize }

// Slicing along x gives columns, and along y gives rows. A band is either.
pub type Axis = x | y

// A part of a stroke that stays in one band.
pub data Section { band: Int, points: Stroke }

fn Axis.position(self, point: Point) -> Coordinate {
  match self {
    :x => point.x
    :y => point.y
  }
}

// Where a segment meets an edge between bands.
fn crossing(from: Point, to: Point, axis: Axis, edge: Coordinate) -> Point {
  part = (edge - axis.position(from)).abs()
  whole = (axis.position(to) - axis.position(from)).abs()
  match axis {
    :x => Point { x: edge, y: interpolate(from.y, to.y, part, whole) }
    :y => Point { x: interpolate(from.x, to.x, part, whole), y: edge }
  }
}

// The band that a move toward `goal` starts in. A move along an edge is in the band after the edge.
fn band_ahead(position: Coordinate, goal: Coordinate, size: TileSize) -> Int {
  if goal < position { (position - 1).floor_div(size) } else { position.floor_div(size) }
}

fn add_move(edit sections: List<Section>, band: Int, from: Point, to: Point) {
  if sections.last()?.band == band {
    sections[sections.size - 1].points.push(to)
  } else {
    sections.push(Section { band, points: [from, to] })
  }
}

// Each crossing is worked out once, for both bands. It comes from the whole segment, so rounding
// doesn't add up along it.
fn add_segment(edit sections: List<Section>, from: Point, to: Point, axis: Axis, size: TileSize) {
  goal = axis.position(to)
  var here = from
  while here != to {
    band = band_ahead(axis.position(here), goal, size)
    stop = goal.clamp(band * size, band * size + size)
    next = if stop == goal { to } else { crossing(from, to, axis, stop) }
    add_move(edit sections, band, here, next)
    here = next
  }
}

// Returns the sections in the order that the stroke passes through them.
pub fn slice(stroke: Stroke, axis: Axis, size: TileSize) -> List<Section> {
  var sections = List<Section>()
  for at in 1..stroke.size {
    add_segment(edit sections, stroke[at - 1], stroke[at], axis, size)
  }

  if sections.is_empty() {
    dot = stroke[0]
    sections.push(Section { band: axis.position(dot).floor_div(size), points: [dot] })
  }

  sections
}
