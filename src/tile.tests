import ./geometry { Point, Shape, max_coordinate }
import ./samples { points }

const road = Feature {
  id: 7,
  kind: :road,
  importance: -1,
  properties: [Property { key: "toll", value: :flag(true) }],
  shape: Shape { strokes: [points([(1, 2), (4, 2), (4, 0)])] },
}

test "a tile has the layout that FORMAT.md gives" {
  expect encode([road]) == [
    2, 5, 's', 't', 'o', 'l', 'l', 1, 't',  // the pool
    1, 7, 5, 1,                             // one feature: its id, kind and importance
    1, 0, 1,                                // one property
    5, 2, 4, 10, 6, 0, 0, 3, 0,             // move, line and end
  ]
}

test "features share the pool's keys and values" {
  expect decode(encode([road, road, road]), 10).pool == [:text("toll"), :flag(true)]
}

test "steps are described by where they end" {
  shape = Shape { rings: [points([(1, 2), (5, 2), (5, 7)])], strokes: [points([(3, 3)])] }
  expect drawing.describe(shape) == ["move 1,2 line 5,2 5,7 close", "move 3,3"]
}

fn mirror_into_tile(edit path: [Point]) {
  for edit point in path { point = Point { x: point.x.abs(), y: point.y.abs() } }
}

test "any features read back as they were written" (drawn: List<Feature>) {
  var contents = copy drawn
  for edit feature in contents {
    for edit ring in feature.shape.rings { mirror_into_tile(edit ring) }
    for edit stroke in feature.shape.strokes { mirror_into_tile(edit stroke) }
  }

  expect decode(encode(contents), max_coordinate).contents == contents
}

test "a tile that's cut short, runs on or draws outside itself is refused" {
  bytes = encode([road])
  expect decode(bytes[..each(0..bytes.size)], 10) fails Damaged {}
  expect decode(bytes + [0], 10) fails Damaged {}
  expect decode(bytes, 3) fails Damaged {}
}

test "a tile with a changed byte is refused, or is another valid tile" {
  var bytes = encode([road])
  at = each(0..bytes.size)
  for byte in 0..256 {
    bytes[at] = u8(byte)
    found = decode(bytes, 10) catch Damaged {} { continue }
    expect decode(encode(found.contents), 10).contents == found.contents
  }
}
