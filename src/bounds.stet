// The smallest upright rectangle around some points, including its edges.
import ./geometry { Coordinate, Point, cross }

pub data Bounds { west: Coordinate, north: Coordinate, east: Coordinate, south: Coordinate }

pub fn Bounds.of(points: [Point]) -> Bounds {
  require not points.is_empty()

  var bounds = Bounds {
    west: points[0].x,
    north: points[0].y,
    east: points[0].x,
    south: points[0].y,
  }

  for point in points { bounds = bounds.including(point) }
  bounds
}

pub fn Bounds.including(self, point: Point) -> Bounds {
  Bounds {
    west: min(@west, point.x),
    north: min(@north, point.y),
    east: max(@east, point.x),
    south: max(@south, point.y),
  }
}

// The width and the height together.
pub fn Bounds.extent(self) -> Int { @east - @west + @south - @north }

// Cuts across the longer way.
pub fn Bounds.has_in_first_half(self, point: Point) -> Bool {
  if @east - @west >= @south - @north {
    2 * point.x < @west + @east
  } else {
    2 * point.y < @north + @south
  }
}

// Whether any of the segment is in the rectangle.
pub fn Bounds.meets(self, from: Point, to: Point) -> Bool {
  if max(from.x, to.x) < @west or min(from.x, to.x) > @east { return false }
  if max(from.y, to.y) < @north or min(from.y, to.y) > @south { return false }
  corners = [(@west, @north), (@east, @north), (@east, @south), (@west, @south)]
  corners.any(((x, y)) => cross(from, to, Point { x, y }) <= 0)
    and corners.any(((x, y)) => cross(from, to, Point { x, y }) >= 0)
}
