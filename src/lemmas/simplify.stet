// The algebra behind Shortcut.deviation.
part of simplify

// The cross product measures the distance from a point to its foot on a line.
proof fn distance_across(point: Point, from: Point, to: Point) {
  spec (dx, dy, x, y) = (to.x - from.x, to.y - from.y, point.x - from.x, point.y - from.y)
  spec (part, whole, across) = (x * dx + y * dy, dx * dx + dy * dy, x * dy - y * dx)

  require 0 < part < whole

  claim every tolerance: Tolerance {
    if across * across <= whole * tolerance * tolerance { is_near(point, from, to, tolerance) }
  } by {
    square_to_line(x, y, dx, dy, tolerance)
  }
}

// The length of a step at right angles to a line.
proof fn square_to_line(x: Int, y: Int, dx: Int, dy: Int, tolerance: Int) {
  spec (part, whole, across) = (x * dx + y * dy, dx * dx + dy * dy, x * dy - y * dx)
  claim if across * across <= whole * tolerance * tolerance {
    is_within(x * whole - dx * part, y * whole - dy * part, tolerance * whole)
  }
}
