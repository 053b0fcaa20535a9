// Values for the other tests.
import ./geometry { Coordinate, Point, Ring }

// These are few enough that generated points often share a place, a line or a tile's edge.
pub type Near = Int where -20 <= it <= 20
pub type NearPairs = List<(Near, Near)> where it.size >= 1

pub fn points(pairs: [(Coordinate, Coordinate)]) -> List<Point> {
  pairs.map(((x, y)) => Point { x, y })
}

pub fn near_points(pairs: NearPairs) -> List<Point> { pairs.map(((x, y)) => Point { x, y }) }

// With just sixteen places, far apart, sides often overlap or cancel, and a lost one is plain to
// see.
pub type Coarse = Int where 0 <= it <= 3
pub type CoarsePairs = List<(Coarse, Coarse)> where 3 <= it.size <= 8
pub type CoarseRings = List<CoarsePairs> where 1 <= it.size <= 3

pub fn coarse_rings(rings: CoarseRings) -> List<Ring> {
  rings.map(pairs => pairs.map(((x, y)) => Point { x: 6 * x, y: 6 * y }))
}

pub fn distance_to_segment(point: Point, a: Point, b: Point) -> F64 {
  (dx, dy) = (F64(b.x - a.x), F64(b.y - a.y))
  (x, y) = (F64(point.x - a.x), F64(point.y - a.y))
  share = if a == b { 0.0 } else { ((x * dx + y * dy) / (dx * dx + dy * dy)).clamp(0.0, 1.0) }
  ((x - share * dx).powi(2) + (y - share * dy).powi(2)).sqrt()
}
