import ./geometry { Shape }
import ./samples { NearPairs, points }

fn feature(kind: Kind, shape: Shape) -> Feature { Feature { id: 1, kind, importance: 0, shape } }

const everywhere: Ring = points([(0, 0), (40, 0), (40, 40), (0, 40)])

test "an island is a hole in the sea" {
  island = points([(9, 9), (31, 9), (31, 31), (9, 31)])
  expect draw([feature(:sea, Shape { rings: [everywhere, island] })], 40, 12).join("\n") == """
    +------------+
    |~~~~~~~~~~~~|
    |~~~~~~~~~~~~|
    |~~~      ~~~|
    |~~~      ~~~|
    |~~~~~~~~~~~~|
    |~~~~~~~~~~~~|
    +------------+
    ~ sea
    """
}

test "an emptied tile says so" {
  expect draw([], 40, 2) == ["+--+", "|  |", "+--+", "nothing is in this tile"]
}

test "any shelter or hazard shows on top of other things" (pairs: NearPairs, is_area: Bool) {
  path = pairs.map(((x, y)) => Point { x: x + 20, y: y + 20 })
  shape = if is_area {
    Shape { rings: [path], strokes: [geometry.outline(path)] }
  } else {
    Shape { strokes: [path] }
  }

  (kind, mark) = each((Kind.shelter, "S"), (Kind.hazard, "!"))
  cover = feature(:sight, Shape { rings: [everywhere] })
  lines = draw([cover, feature(kind, shape), cover], 40, each(1, 7, 90))
  expect lines[..lines.size - 1].any(line => line.contains(mark))
}

test "a shelter shows on top of a hazard" {
  hut = feature(:shelter, Shape { strokes: [points([(1, 1)])] })
  flood = feature(:hazard, Shape { rings: [everywhere] })
  expect draw(each([hut, flood], [flood, hut]), 40, 2)[1] == "|S!|"
}
