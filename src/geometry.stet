// Points and shapes on the integer grid. x grows to the east, and y to the south.

// With this limit a cross product fits in an Int, and its square in an i128, so all of the geometry
// is exact.
pub const max_coordinate = 1_000_000_000

pub type Coordinate = Int where -max_coordinate <= it <= max_coordinate

// Points are ordered from west to east, and then from north to south.
pub data Point is Ordered { x: Coordinate, y: Coordinate }

// Points that are joined in order. A stroke of one point is a dot.
pub type Stroke = List<Point> where it.size >= 1

// The corners of an outline. The last is joined to the first.
pub type Ring = List<Point> where it.size >= 1

// A place is filled if it's inside an odd number of the rings, so a ring within another is a hole.
// An area's strokes are parts of its outline that have blank ground on both sides.
pub data Shape { rings: List<Ring> = [], strokes: List<Stroke> = [] }

// The stroke that goes once around a ring.
pub fn outline(ring: Ring) -> Stroke { ring + [ring[0]] }

// The side that leads from one corner of a ring to the next, or a stretch of that side. `ring` and
// `corner` are positions, in the area and in the ring.
pub data Side { from: Point, to: Point, ring: Size, corner: Size }

pub fn Side.of(rings: [Ring], ring: Size, corner: Size) -> Side {
  next = if corner + 1 < rings[ring].size { corner + 1 } else { 0 }
  Side { from: rings[ring][corner], to: rings[ring][next], ring, corner }
}

// The stretch between two of the side's points. It runs the side's own way, whichever is first.
pub fn Side.between(self, a: Point, b: Point) -> Side {
  (from, to) = if (a < b) == (@from < @to) { (a, b) } else { (b, a) }
  Side { ..self, from, to }
}

pub type Sides { rings: [Ring], ring: Size = 0, corner: Size = 0 }

pub Sides is Iterator {
  fn next(edit self) -> Side? {
    if @ring == @rings.size { return none }
    side = Side.of(@rings, @ring, @corner)
    @corner += 1
    if @corner == @rings[@ring].size {
      @ring += 1
      @corner = 0
    }

    side
  }
}

// Goes around each ring in turn.
pub fn sides(rings: [Ring]) -> Sides { Sides { rings } }

// Positive if the point is to the right of the line, 0 if it's on it, and negative to the left.
pub fn cross(from: Point, to: Point, point: Point) -> Int {
  (to.x - from.x) * (point.y - from.y) - (to.y - from.y) * (point.x - from.x)
}

// The whole number that's nearest to `along / whole` of the way from start to end. A half rounds
// up, so the answer is the same from either end.
pub fn interpolate(start: Coordinate, end: Coordinate, along: Int, whole: Int) -> Coordinate {
  require 0 <= along <= whole, 1 <= whole <= 2 * max_coordinate
  claim min(start, end) <= result <= max(start, end)
  claim -whole <= 2 * ((result - start) * whole - (end - start) * along) <= whole

  start + (2 * (end - start) * along + whole).floor_div(2 * whole)
}
