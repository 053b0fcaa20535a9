import ./samples { NearPairs, near_points }
import ./viewer { distance_to_segment }

fn simplified(
  pairs: [(geometry.Coordinate, geometry.Coordinate)],
  halvings: Halvings,
  tolerance: Tolerance,
) -> Text {
  stroke = simplify_stroke(samples.points(pairs), halvings, tolerance)
  stroke.map(point => "{point.x},{point.y}").join(" ")
}

test "a bend within the tolerance goes, and one beyond it stays" {
  expect simplified([(0, 0), (5, 2), (10, 0)], 0, 2) == "0,0 10,0"
  expect simplified([(0, 0), (5, 3), (10, 0)], 0, 2) == "0,0 5,3 10,0"
  expect simplified([(0, 0), (5, 3), (10, 0)], 1, 2) == "0,0 5,0"
}

test "a road that doubles back keeps its far end" {
  expect simplified([(0, 0), (50, 0), (10, 0)], 0, 1) == "0,0 50,0 10,0"
}

test "coordinates round down on both sides of zero" { expect simplified([(-1, 7)], 2, 0) == "-1,1" }

test "a ring loses its repeated end, and a tiny one becomes one point" {
  square = samples.points([(0, 0), (4, 0), (8, 0), (8, 8), (0, 8), (0, 0)])
  expect simplify_ring(square, 0, 0) == samples.points([(0, 0), (8, 0), (8, 8), (0, 8)])
  expect simplify_ring(square, 4, 0) == samples.points([(0, 0)])
}

test "a long zigzag doesn't take quadratic time" {
  zigzag = List.filled_by(20_000, at => Point { x: at * 10, y: at % 2 * 100 })
  expect simplify_stroke(zigzag, 0, 1) == zigzag
}

fn check_close(stroke: Stroke, tolerance: Tolerance) {
  simple = simplify_stroke(stroke, 0, tolerance)
  expect simple.first() == stroke.first() and simple.last() == stroke.last()
  for point in stroke {
    expect simple.has(point) or any at in 1..simple.size {
      distance_to_segment(point, simple[at - 1], simple[at]) <= F64(tolerance) + 0.00001
    }
  }
}

test "a simplified line keeps its ends, and passes near every point" (pairs: NearPairs) {
  check_close(near_points(pairs), each(0, 1, 5))
}

test "the same holds across the whole grid" (stroke: Stroke, tolerance: Tolerance) {
  check_close(stroke, tolerance)
}
