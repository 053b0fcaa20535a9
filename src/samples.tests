// Values for the other tests.
import ./geometry { Coordinate, Point }

// These are few enough that generated points often share a place, a line or a tile's edge.
pub type Near = Int where -20 <= it <= 20
pub type NearPairs = List<(Near, Near)> where it.size >= 1

pub fn points(pairs: [(Coordinate, Coordinate)]) -> List<Point> {
  pairs.map(((x, y)) => Point { x, y })
}

pub fn near_points(pairs: NearPairs) -> List<Point> { pairs.map(((x, y)) => Point { x, y }) }
