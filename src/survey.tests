import ./geometry { Ring }
import ./samples { CoarsePairs, CoarseRings, coarse_rings, points }
import ./viewer { Spot }

fn legs_of(edit surveyor: Surveyor, from: Point, to: Point) -> List<(Point, Point, List<Size>)> {
  var legs = List<(Point, Point, List<Size>)>()
  surveyor.walk(from, to, (start, end, rings) => legs.push((start, end, rings.keys().sorted())))
  legs
}

fn described(rings: [Ring], from: Point, to: Point) -> List<Text> {
  var surveyor = Surveyor.of(geometry.sides(rings).list())
  legs_of(edit surveyor, from, to).map(((a, b, around)) => "{a.x},{a.y} {b.x},{b.y} {around}")
}

test "a walk is split where it crosses a ring, at the nearest point of the grid" {
  lake = points([(0, 0), (20, 0), (20, 10), (0, 10)])
  island = points([(5, 2), (15, 2), (10, 9)])
  expect described([lake, island], Point { x: -3, y: 4 }, Point { x: 18, y: 4 })
    == ["-3,4 0,4 []", "0,4 6,4 [0]", "6,4 14,4 [0, 1]", "14,4 18,4 [0]"]
}

test "a ring that only touches a walk encloses none of it" {
  tip = points([(5, 0), (9, 4), (1, 4)])
  expect described([tip], Point { x: 0, y: 0 }, Point { x: 9, y: 0 })
    == ["0,0 5,0 []", "5,0 9,0 []"]
  expect described([tip], Point { x: 5, y: -3 }, Point { x: 5, y: 0 }) == ["5,-3 5,0 []"]
}

test "it's exact across the whole grid" {
  far = max_coordinate
  half = points([(-far, -far), (far, far - 1), (far, -far)])
  expect described([half], Point { x: -far, y: far }, Point { x: far, y: -far })
    == ["{-far},{far} 0,0 []", "0,0 {far},{-far} [0]"]
}

test "wherever it has been, a surveyor ends each walk within the rings that a viewer sees" (
  drawn: CoarseRings,
  stops: CoarsePairs,
) {
  rings = coarse_rings(drawn) + [points([(0, 0), (18, 0), (18, 18), (0, 18)])]
  var surveyor = Surveyor.of(geometry.sides(rings).list())
  for Side { from, to, .. } in geometry.sides(coarse_rings([stops])).list().reversed() {
    last = legs_of(edit surveyor, from, to).last() else panic("a walk has a leg")
    spot = Spot {
      x: F64(to.x) + 1e-3 * F64(from.x - to.x) + 1e-7,
      y: F64(to.y) + 1e-3 * F64(from.y - to.y) + 1e-10,
    }

    expect last.1 == to
    for at, ring in rings { expect last.2.has(at) == viewer.fills([ring], spot) }
  }
}
