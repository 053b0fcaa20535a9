import ./geometry { Shape }
import ./samples { NearPairs, points }

fn feature(kind: Kind, shape: Shape) -> Feature { Feature { id: 1, kind, importance: 0, shape } }

const everywhere: Ring = points([(0, 0), (40, 0), (40, 40), (0, 40)])

test "an island is a hole in the sea" {
  island = points([(9, 9), (31, 9), (31, 31), (9, 31)])
  expect draw([feature(:sea, Shape { rings: [everywhere, island] })], 40, 12).join("\n") == """
    +------------+
    |~~~~~~~~~~~~|
    |~~~~~~~~~~~~|
    |~~~      ~~~|
    |~~~      ~~~|
    |~~~~~~~~~~~~|
    |~~~~~~~~~~~~|
    +------------+
    ~ sea
    """
}

test "an emptied tile says so" {
  expect draw([], 40, 2) == ["+--+", "|  |", "+--+", "nothing is in this tile"]
}

test "any shelter or hazard shows on top of other things" (pairs: NearPairs, is_area: Bool) {
  path = pairs.map(((x, y)) => Point { x: x + 20, y: y + 20 })
  shape = if is_area {
    Shape { rings: [path], strokes: [geometry.outline(path)] }
  } else {
    Shape { strokes: [path] }
  }

  (kind, mark) = each((Kind.shelter, "S"), (Kind.hazard, "!"))
  cover = feature(:sight, Shape { rings: [everywhere] })
  lines = draw([cover, feature(kind, shape), cover], 40, each(1, 7, 90))
  expect lines[..lines.size - 1].any(line => line.contains(mark))
}

test "a hut in a flood zone shows as both" {
  hut = feature(:shelter, Shape { strokes: [points([(1, 1)])] })
  flood = feature(:hazard, Shape { rings: [everywhere] })
  expect draw(each([hut, flood], [flood, hut]), 40, 2)[1] == "|$!|"
}

data Figure { kind: Kind, pairs: NearPairs, is_area: Bool }
type Scene = List<Figure> where it.size <= 6

fn Figure.as_feature(self) -> Feature {
  path = @pairs.map(((x, y)) => Point { x: x + 20, y: y + 20 })
  feature(@kind, if @is_area { Shape { rings: [path] } } else { Shape { strokes: [path] } })
}

// What a character should show, given what each feature would put there if it were alone.
fn combined(alone: [u8]) -> u8 {
  if alone.has('S') and alone.has('!') { return '$' }
  "S!*#.=o^~".bytes.first_where(mark => alone.has(mark)) else ' '
}

test "nothing hides a shelter or a hazard, and other things cover each other in order" (
  crowd: Scene,
  hut: Figure,
  flood: Figure,
) {
  figures = [Figure { ..hut, kind: :shelter }, Figure { ..flood, kind: :hazard }] + crowd
  contents = figures.map(figure => figure.as_feature())
  width: Width = each(1, 4, 13)
  alone = contents.map(one => draw([one], 40, width))
  lines = draw(each(contents, contents.reversed()), 40, width)
  for row in 1..=width.ceil_div(2) {
    for column in 1..=width {
      expect lines[row][column] == combined(alone.map(picture => picture[row][column]))
    }
  }

  last = lines.size - 1
  var legend = contents.sorted_by(one => Int(one.kind)).map(one => draw([one], 40, width)[last])
  legend.dedup()
  if lines[..last].any(line => line.contains("$")) { legend.push("$ shelter and hazard") }
  expect lines[last] == legend.join("  ")
}
