// Brings a shape down to the detail of a zoom level.
part lemmas/simplify

import ./geometry { Point, Ring, Shape, Stroke, max_coordinate }

// How many times the grid is halved. After 30, every coordinate is 0 or -1.
pub type Halvings = Int where 0 <= it <= 30

// How far a simplified line may pass from a point that it leaves out.
pub type Tolerance = Int where 0 <= it <= max_coordinate

// Where a point of the input is on a zoom level's grid.
pub spec fn shrunk(point: Point, halvings: Halvings) -> Point {
  Point { x: point.x >> halvings, y: point.y >> halvings }
}

spec fn is_within(east: Int, south: Int, distance: Int) -> Bool {
  east * east + south * south <= distance * distance
}

// Whether the point is within the tolerance of an end of the segment, or of the place that's
// `along / whole` of the way along it.
spec fn is_near(point: Point, from: Point, to: Point, tolerance: Int) -> Bool {
  opaque
  (dx, dy, x, y) = (to.x - from.x, to.y - from.y, point.x - from.x, point.y - from.y)
  (along, whole) = (x * dx + y * dy, dx * dx + dy * dy)
  is_within(x, y, tolerance)
    or is_within(point.x - to.x, point.y - to.y, tolerance)
    or (0 < along < whole
      and is_within(x * whole - dx * along, y * whole - dy * along, tolerance * whole))
}

spec fn passes_near(line: [Point], point: Point, tolerance: Int) -> Bool {
  line.has(point) or any at in 1..line.size { is_near(point, line[at - 1], line[at], tolerance) }
}

// The simple line has the original's ends and only its points, and passes near all of them.
pub spec fn is_faithful(
  simple: Stroke,
  original: Stroke,
  halvings: Halvings,
  tolerance: Int,
) -> Bool {
  opaque
  simple[0] == shrunk(original[0], halvings)
    and simple[simple.size - 1] == shrunk(original[original.size - 1], halvings)
    and (every corner in simple {
      any point in original { corner == shrunk(point, halvings) }
    })
    and every point in original { passes_near(simple, shrunk(point, halvings), tolerance) }
}

// Rounding down keeps each point in the tile that covers its place on the full grid.
fn shrink(points: [Point], halvings: Halvings) -> List<Point> {
  spec all = points.map(point => shrunk(point, halvings))
  claim result.first() == all.first() and result.last() == all.last()
  claim every point: Point { result.has(point) == all.has(point) }

  var rounded = points.map(point => Point { x: point.x >> halvings, y: point.y >> halvings })
  rounded.dedup()
  rounded
}

fn squared_distance(a: Point, b: Point) -> Int {
  (b.x - a.x) * (b.x - a.x) + (b.y - a.y) * (b.y - a.y)
}

// A straight line that may replace the points between its ends.
data Shortcut { from: Point, to: Point }

// Squared distances from the shortcut are multiplied by this, which makes them whole numbers.
fn Shortcut.scale(self) -> i128 { max(squared_distance(@from, @to), 1) }

// The squared distance to the nearest point of the shortcut, times its scale.
fn Shortcut.deviation(self, point: Point) -> i128 {
  claim every tolerance: Tolerance {
    if result <= @scale() * tolerance * tolerance { is_near(point, @from, @to, tolerance) }
  }

  (dx, dy) = (@to.x - @from.x, @to.y - @from.y)
  along = (point.x - @from.x) * dx + (point.y - @from.y) * dy
  if along <= 0 { return @scale() * squared_distance(point, @from) }
  if along >= squared_distance(@from, @to) { return @scale() * squared_distance(point, @to) }
  across = (point.x - @from.x) * dy - (point.y - @from.y) * dx
  proof distance_across(point, @from, @to)
  i128(across) * across
}

// Finds the point that's farthest from the shortcut, or none if all are within the tolerance.
fn find_outlier(points: [Point], first: Size, last: Size, tolerance: Tolerance) -> Size? {
  require first < last < points.size
  claim if result is none {
    every at in first + 1..last { is_near(points[at], points[first], points[last], tolerance) }
  }

  shortcut = Shortcut { from: points[first], to: points[last] }
  var outlier: Size? = none, worst = shortcut.scale() * tolerance * tolerance
  for at in first + 1..last {
    invariant if outlier is none {
      worst == shortcut.scale() * tolerance * tolerance and every done in first + 1..at {
        is_near(points[done], points[first], points[last], tolerance)
      }
    }

    deviation = shortcut.deviation(points[at])
    if deviation > worst {
      outlier = at
      worst = deviation
    }
  }

  outlier
}

// A longer span is split in the middle. Split at its outlier, a zigzag would take quadratic time.
const long_span = 512

// Whether the point at this position is kept, or is near a shortcut between two that are.
spec fn is_covered(at: Int, points: [Point], kept: [Size], tolerance: Int) -> Bool {
  kept.has(at) or any next in 1..kept.size {
    0 <= at < points.size
      and kept[next - 1] < points.size
      and kept[next] < points.size
      and is_near(points[at], points[kept[next - 1]], points[kept[next]], tolerance)
  }
}

// Douglas-Peucker: adds the positions to keep after `first`, up to and including `last`.
fn keep_corners(
  points: [Point],
  first: Size,
  last: Size,
  tolerance: Tolerance,
  edit kept: List<Size>,
) {
  require first < last < points.size
  proved require kept.last() == first and every at in kept { at <= first }
  claim (old kept).is_prefix_of(kept) and kept.last() == last and every at in kept { at <= last }
  claim every at in first..=last { is_covered(at, points, kept, tolerance) }

  outlier = find_outlier(points, first, last, tolerance) else return kept.push(last)
  split = if last - first > long_span { (first + last) / 2 } else { outlier }
  keep_corners(points, first, split, tolerance, edit kept)
  keep_corners(points, split, last, tolerance, edit kept)
}

fn simplify_stroke(stroke: Stroke, halvings: Halvings, tolerance: Tolerance) -> Stroke {
  claim is_faithful(result, stroke, halvings, tolerance)

  points = shrink(stroke, halvings)
  var kept: List<Size> = [0]
  if points.size > 1 {
    keep_corners(points, 0, points.size - 1, tolerance, edit kept)
  }

  simple = kept.map(at => points[at])
  prove every at in 0..points.size { passes_near(simple, points[at], tolerance) }
  prove every point in stroke { points.has(shrunk(point, halvings)) }
  simple
}

fn simplify_ring(ring: Ring, halvings: Halvings, tolerance: Tolerance) -> Ring {
  claim is_faithful(geometry.outline(result), geometry.outline(ring), halvings, tolerance)

  var corners: List<Point> = simplify_stroke(geometry.outline(ring), halvings, tolerance)
  if corners.size > 1 { corners.truncate(corners.size - 1) }
  corners
}

// No ring or stroke is lost, though one may be left with a single point.
pub fn for_zoom(shape: Shape, halvings: Halvings, tolerance: Tolerance) -> Shape {
  claim result.rings.size == shape.rings.size and result.strokes.size == shape.strokes.size
  claim every at, line in shape.strokes {
    is_faithful(result.strokes[at], line, halvings, tolerance)
  }

  claim every at, ring in shape.rings {
    is_faithful(geometry.outline(result.rings[at]), geometry.outline(ring), halvings, tolerance)
  }

  Shape {
    rings: shape.rings.map(ring => simplify_ring(ring, halvings, tolerance)),
    strokes: shape.strokes.map(stroke => simplify_stroke(stroke, halvings, tolerance)),
  }
}
