// Points and shapes on the integer grid. x grows to the east, and y to the south.

// With this limit a cross product fits in an Int, and its square in an i128, so all of the geometry
// is exact.
pub const max_coordinate = 1_000_000_000

pub type Coordinate = Int where -max_coordinate <= it <= max_coordinate
pub data Point { x: Coordinate, y: Coordinate }

// Points that are joined in order. A stroke of one point is a dot.
pub type Stroke = List<Point> where it.size >= 1

// The corners of an outline. The last is joined to the first.
pub type Ring = List<Point> where it.size >= 1

// A place is filled if it's inside an odd number of the rings, so a ring within another is a hole.
pub data Shape { rings: List<Ring> = [], strokes: List<Stroke> = [] }

// The stroke that goes once around a ring.
pub fn outline(ring: Ring) -> Stroke { ring + [ring[0]] }
