// Brings a shape down to the detail of a zoom level.
import ./geometry { Point, Ring, Shape, Stroke, max_coordinate }

// How many times the grid is halved. After 30, every coordinate is 0 or -1.
pub type Halvings = Int where 0 <= it <= 30

// How far a simplified line may pass from a point that it leaves out.
pub type Tolerance = Int where 0 <= it <= max_coordinate

// Rounding down keeps each point in the tile that covers its place on the full grid.
fn shrink(points: [Point], halvings: Halvings) -> List<Point> {
  var shrunk = points.map(point => Point { x: point.x >> halvings, y: point.y >> halvings })
  shrunk.dedup()
  shrunk
}

fn squared_distance(a: Point, b: Point) -> Int {
  (b.x - a.x) * (b.x - a.x) + (b.y - a.y) * (b.y - a.y)
}

// A straight line that may replace the points between its ends.
data Shortcut { from: Point, to: Point }

// Squared distances from the shortcut are multiplied by this, which makes them whole numbers.
fn Shortcut.scale(self) -> i128 { max(squared_distance(@from, @to), 1) }

// The squared distance to the nearest point of the shortcut, times its scale.
fn Shortcut.deviation(self, point: Point) -> i128 {
  (dx, dy) = (@to.x - @from.x, @to.y - @from.y)
  along = (point.x - @from.x) * dx + (point.y - @from.y) * dy
  if along <= 0 { return @scale() * squared_distance(point, @from) }
  if along >= squared_distance(@from, @to) { return @scale() * squared_distance(point, @to) }
  across = (point.x - @from.x) * dy - (point.y - @from.y) * dx
  i128(across) * across
}

// Finds the point that's farthest from the shortcut, or none if all are within the tolerance.
fn find_outlier(points: [Point], first: Size, last: Size, tolerance: Tolerance) -> Size? {
  require first < last < points.size

  shortcut = Shortcut { from: points[first], to: points[last] }
  var outlier: Size? = none, worst = shortcut.scale() * tolerance * tolerance
  for at in first + 1..last {
    deviation = shortcut.deviation(points[at])
    if deviation > worst {
      outlier = at
      worst = deviation
    }
  }

  outlier
}

// A longer span is split in the middle. Split at its outlier, a zigzag would take quadratic time.
const long_span = 512

// Douglas-Peucker: adds the positions to keep after `first`, up to and including `last`.
fn keep_corners(
  points: [Point],
  first: Size,
  last: Size,
  tolerance: Tolerance,
  edit kept: List<Size>,
) {
  require first < last < points.size

  outlier = find_outlier(points, first, last, tolerance) else return kept.push(last)
  split = if last - first > long_span { (first + last) / 2 } else { outlier }
  keep_corners(points, first, split, tolerance, edit kept)
  keep_corners(points, split, last, tolerance, edit kept)
}

fn simplify_stroke(stroke: Stroke, halvings: Halvings, tolerance: Tolerance) -> Stroke {
  points = shrink(stroke, halvings)
  var kept: List<Size> = [0]
  if points.size > 1 {
    keep_corners(points, 0, points.size - 1, tolerance, edit kept)
  }

  kept.map(at => points[at])
}

fn simplify_ring(ring: Ring, halvings: Halvings, tolerance: Tolerance) -> Ring {
  var corners: List<Point> = simplify_stroke(geometry.outline(ring), halvings, tolerance)
  if corners.size > 1 { corners.truncate(corners.size - 1) }
  corners
}

// No ring or stroke is lost, though one may be left with a single point.
pub fn for_zoom(shape: Shape, halvings: Halvings, tolerance: Tolerance) -> Shape {
  Shape {
    rings: shape.rings.map(ring => simplify_ring(ring, halvings, tolerance)),
    strokes: shape.strokes.map(stroke => simplify_stroke(stroke, halvings, tolerance)),
  }
}
