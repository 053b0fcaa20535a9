import ./geometry { Coordinate, Point }
import ./samples { Near, NearPairs, near_points }
import ./viewer { distance_to_segment }

fn cut_by_ten(pairs: [(Coordinate, Coordinate)]) -> List<Text> {
  cut(samples.points(pairs), 10).map(stretch => {
    points = stretch.points.map(point => "{point.x},{point.y}").join(" ")
    "{stretch.cell.column}/{stretch.cell.row}: {points}"
  })
}

fn Stretch.grid_points(self, size: TileSize) -> List<Point> {
  @points.map(point => Point { x: @cell.column * size + point.x, y: @cell.row * size + point.y })
}

test "a crossing between grid points is rounded the same way in both tiles" {
  expect cut_by_ten([(7, 1), (14, 5)]) == ["0/0: 7,1 10,3", "1/0: 0,3 4,5"]
  expect cut_by_ten([(-4, 2), (-1, -2)]) == ["-1/0: 6,2 8,0", "-1/-1: 8,10 9,8"]
}

test "a road through a corner goes straight to the opposite tile" {
  expect cut_by_ten([(5, 15), (15, 5)]) == ["0/1: 5,5 10,0", "1/0: 0,10 5,5"]
}

test "a road that only touches an edge stays in its tile" {
  expect cut_by_ten([(10, 1), (5, 2), (10, 5), (5, 9)]) == ["0/0: 10,1 5,2 10,5 5,9"]
}

test "a dot on an edge, or a road along it, is in the tile to the east or south" {
  expect cut_by_ten([(10, 20)]) == ["1/2: 0,0"]
  expect cut_by_ten([(10, 8), (10, 2)]) == ["1/0: 0,8 0,2"]
}

test "the stretches join up, and visit the road's points in order" (pairs: NearPairs) {
  size = each(1, 3, 10)
  var road = near_points(pairs)
  var walked: List<Point> = [road[0]]
  for stretch in cut(road, size) {
    expect stretch.points.all(point => 0 <= point.x <= size and 0 <= point.y <= size)
    points = stretch.grid_points(size)
    expect points.first() == walked.last()
    walked.extend(points[1..])
  }

  road.dedup()
  var visited = 0
  for point in walked {
    if road.get(visited) == point { visited += 1 }
  }

  expect visited == road.size and walked.last() == road.last()
}

test "a crossing is less than one unit off the road, from either end" (
  a: (Near, Near),
  b: (Near, Near),
) {
  size = each(1, 3, 10)
  road = near_points([a, b])
  forward = cut(road, size).flat_map(stretch => stretch.grid_points(size))
  backward = cut(road.reversed(), size).flat_map(stretch => stretch.grid_points(size))
  expect forward == backward.reversed()
  expect forward.all(point => distance_to_segment(point, road[0], road[1]) < 1.0)
}

test "a road across the whole grid is cut as exactly" (a: Point, b: Point) {
  size = each(300_000_007, 1_000_000_000)
  for stretch in cut([a, b], size) {
    expect stretch.grid_points(size).all(point => distance_to_segment(point, a, b) < 1.0)
  }
}
