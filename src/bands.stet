// Slices a stroke into the rows, or the columns, of a grid. Both lines and areas are cut this way.
import ./geometry { Coordinate, Point, Stroke, interpolate }
import ./grid { TileSize }

// Slicing along x gives columns, and along y gives rows. A band is either.
pub type Axis = x | y

// As much of a stroke as stays in one band.
pub data Section { band: Int, points: Stroke }

fn Axis.position(self, point: Point) -> Coordinate {
  match self {
    :x => point.x
    :y => point.y
  }
}

// A band includes both of its edges.
pub spec fn is_in_band(point: Point, band: Int, axis: Axis, size: Int) -> Bool {
  match axis {
    :x => band * size <= point.x <= band * size + size
    :y => band * size <= point.y <= band * size + size
  }
}

// Each section starts where the one before it ends, and together they lead from start to end.
pub spec fn is_chain(sections: [Section], start: Point, end: Point) -> Bool {
  if sections.size == 0 { return start == end }
  sections[0].points[0] == start
    and sections[sections.size - 1].points.last() == end
    and every at in 1..sections.size { sections[at - 1].points.last() == sections[at].points[0] }
}

pub spec fn are_in_own_bands(sections: [Section], axis: Axis, size: Int) -> Bool {
  every section in sections {
    every point in section.points { is_in_band(point, section.band, axis, size) }
  }
}

pub spec fn are_in_row(sections: [Section], row: Int, size: Int) -> Bool {
  every section in sections {
    every point in section.points { is_in_band(point, row, :y, size) }
  }
}

pub spec fn visits(sections: [Section], point: Point) -> Bool {
  any section in sections { section.points.has(point) }
}

// Where a segment meets an edge between bands.
fn crossing(from: Point, to: Point, axis: Axis, edge: Coordinate) -> Point {
  claim axis.position(result) == edge
  claim if axis is :x { min(from.y, to.y) <= result.y <= max(from.y, to.y) }

  along = (edge - axis.position(from)).abs()
  whole = (axis.position(to) - axis.position(from)).abs()
  match axis {
    :x => Point { x: edge, y: interpolate(from.y, to.y, along, whole) }
    :y => Point { x: interpolate(from.x, to.x, along, whole), y: edge }
  }
}

// The band that a move toward `goal` starts in. A move along an edge is in the band after the edge.
fn band_ahead(position: Coordinate, goal: Coordinate, size: TileSize) -> Int {
  if goal < position { (position - 1).floor_div(size) } else { position.floor_div(size) }
}

fn add_move(edit sections: List<Section>, band: Int, from: Point, to: Point) {
  claim every start: Point {
    if is_chain(old sections, start, from) { is_chain(sections, start, to) }
  }

  claim visits(sections, to)
  claim every point: Point {
    if visits(old sections, point) { visits(sections, point) }
  }

  if sections.last()?.band == band {
    sections[sections.size - 1].points.push(to)
  } else {
    sections.push(Section { band, points: [from, to] })
  }
}

// Each crossing is worked out once, for both bands. It comes from the whole segment, so rounding
// doesn't add up along it.
fn add_segment(edit sections: List<Section>, from: Point, to: Point, axis: Axis, size: TileSize) {
  claim every start: Point {
    if is_chain(old sections, start, from) { is_chain(sections, start, to) }
  }

  claim from == to or visits(sections, to)
  claim every point: Point {
    if visits(old sections, point) { visits(sections, point) }
  }

  claim if are_in_own_bands(old sections, axis, size) { are_in_own_bands(sections, axis, size) }
  claim every row: Int {
    if axis is :x
        and are_in_row(old sections, row, size)
        and is_in_band(from, row, :y, size)
        and is_in_band(to, row, :y, size) {
      are_in_row(sections, row, size)
    }
  }

  goal = axis.position(to)
  var here = from
  while here != to {
    // A crossing is between the segment's ends, so it stays in their row.
    invariant if axis is :x { min(from.y, to.y) <= here.y <= max(from.y, to.y) }

    band = band_ahead(axis.position(here), goal, size)
    stop = goal.clamp(band * size, band * size + size)
    next = if stop == goal { to } else { crossing(from, to, axis, stop) }
    add_move(edit sections, band, here, next)
    here = next
  }
}

// Returns the sections in the order that the stroke passes through them.
pub fn slice(stroke: Stroke, axis: Axis, size: TileSize) -> List<Section> {
  claim result.size >= 1 and is_chain(result, stroke[0], stroke[stroke.size - 1])
  claim are_in_own_bands(result, axis, size)
  claim every point in stroke { visits(result, point) }

  // Slicing a row into columns takes nothing out of that row.
  claim every row: Int {
    if axis is :x and (every point in stroke { is_in_band(point, row, :y, size) }) {
      are_in_row(result, row, size)
    }
  }

  var sections = List<Section>()
  for at in 1..stroke.size {
    invariant is_chain(sections, stroke[0], stroke[at - 1])
    invariant every point in stroke[..at] { point == stroke[0] or visits(sections, point) }

    add_segment(edit sections, stroke[at - 1], stroke[at], axis, size)
  }

  if sections.is_empty() {
    dot = stroke[0]
    sections.push(Section { band: axis.position(dot).floor_div(size), points: [dot] })
  }

  sections
}
