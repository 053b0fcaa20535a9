import ./geometry { Shape, Side, max_coordinate }
import ./samples { CoarseRings, coarse_rings, points }
import ./viewer

test "where two sides overlap there's no shore, and where they meet end to end it goes on" {
  west = points([(0, 0), (4, 0), (4, 6), (0, 6)])
  east = points([(4, 0), (8, 0), (8, 2), (4, 2)])
  shore = Shore.of([west, east])
  expect shore.has(points([(1, 0), (8, 0), (8, 2), (4, 2), (4, 5)]))
  expect not shore.has(points([(4, 1), (4, 5)]))
  expect not shore.has(points([(1, 0), (9, 0)]))
}

test "it's exact across the whole grid" {
  far = max_coordinate
  shore = Shore.of([points([(-far, -far), (far, far - 1), (far, -far)])])
  expect shore.has(points([(far, far - 1), (-far, -far)]))
  expect not shore.has(points([(far, far), (-far, -far)]))
}

test "a side is shore just if a viewer would fill the ground all along it" (drawn: CoarseRings) {
  rings = coarse_rings(drawn)
  shore = Shore.of(rings)
  expect shore.is_empty() == not viewer.is_visible(Shape { rings })
  for Side { from, to, .. } in geometry.sides(rings) {
    expect shore.has([from, to]) == (from != to and viewer.is_shore(rings, from, to))
  }
}
