// The algebra behind Shortcut.deviation.
part of simplify

// The cross product measures the distance from a point to its foot on a line.
proof fn distance_across(point: Point, from: Point, to: Point) {
  spec (dx, dy, x, y) = (to.x - from.x, to.y - from.y, point.x - from.x, point.y - from.y)
  spec (along, whole, across) = (x * dx + y * dy, dx * dx + dy * dy, x * dy - y * dx)

  require 0 < along < whole

  claim every tolerance: Tolerance {
    if across * across <= whole * tolerance * tolerance { is_near(point, from, to, tolerance) }
  } by {
    square_to_line(x, y, dx, dy, tolerance)
  }
}

// The length of a step at right angles to a line.
proof fn square_to_line(x: Int, y: Int, dx: Int, dy: Int, tolerance: Int) {
  spec (along, whole, across) = (x * dx + y * dy, dx * dx + dy * dy, x * dy - y * dx)
  claim if across * across <= whole * tolerance * tolerance {
    is_within(x * whole - dx * along, y * whole - dy * along, tolerance * whole)
  }
}
