import ./features { Property, Value }
import ./samples { NearPairs, area, feature, points }

const everywhere: Ring = points([(0, 0), (40, 0), (40, 40), (0, 40)])

test "an island is a hole in the sea" {
  island = points([(9, 9), (31, 9), (31, 31), (9, 31)])
  expect draw([area(:sea, [everywhere, island])], 40, 12).join("\n") == """
    +------------+
    |~~~~~~~~~~~~|
    |~~~~~~~~~~~~|
    |~~~      ~~~|
    |~~~      ~~~|
    |~~~~~~~~~~~~|
    |~~~~~~~~~~~~|
    +------------+
    ~ sea
    """
}

test "an emptied tile says so" {
  expect draw([], 40, 2) == ["+--+", "|  |", "+--+", "nothing is in this tile"]
}

test "any shelter or hazard shows on top of other things" (pairs: NearPairs, is_area: Bool) {
  path = pairs.map(((x, y)) => Point { x: x + 20, y: y + 20 })
  shape = if is_area {
    Shape { rings: [path], strokes: [geometry.outline(path)] }
  } else {
    Shape { strokes: [path] }
  }

  (kind, mark) = each((Kind.shelter, "S"), (Kind.hazard, "!"))
  cover = area(:sight, [everywhere])
  lines = draw([cover, feature(kind, shape), cover], 40, each(1, 7, 90))
  expect lines[..lines.size - 1].any(line => line.contains(mark))
}

test "a hut in a flood zone shows as both" {
  hut = feature(:shelter, Shape { strokes: [points([(1, 1)])] })
  flood = area(:hazard, [everywhere])
  expect draw(each([hut, flood], [flood, hut]), 40, 2)[1] == "|$!|"
}

data Figure { kind: Kind, pairs: NearPairs, is_area: Bool }
type Scene = List<Figure> where it.size <= 6

fn Figure.as_feature(self) -> Feature {
  path = @pairs.map(((x, y)) => Point { x: x + 20, y: y + 20 })
  feature(@kind, if @is_area { Shape { rings: [path] } } else { Shape { strokes: [path] } })
}

// What a character should show, given what each feature would put there if it were alone.
fn combined(alone: [u8]) -> u8 {
  if alone.has('S') and alone.has('!') { return '$' }
  "S!*#.=o^~".bytes.first_where(mark => alone.has(mark)) else ' '
}

test "nothing hides a shelter or a hazard, and other things cover each other in order" (
  crowd: Scene,
  hut: Figure,
  flood: Figure,
) {
  figures = [Figure { ..hut, kind: :shelter }, Figure { ..flood, kind: :hazard }] + crowd
  contents = figures.map(figure => figure.as_feature())
  width: Width = each(1, 4, 13)
  alone = contents.map(one => draw([one], 40, width))
  lines = draw(each(contents, contents.reversed()), 40, width)
  for row in 1..=width.ceil_div(2) {
    for column in 1..=width {
      expect lines[row][column] == combined(alone.map(picture => picture[row][column]))
    }
  }

  last = lines.size - 1
  var legend = contents.sorted_by(one => Int(one.kind)).map(one => draw([one], 40, width)[last])
  legend.dedup()
  if lines[..last].any(line => line.contains("$")) { legend.push("$ shelter and hazard") }
  expect lines[last] == legend.join("  ")
}

fn named(kind: Kind, shape: Shape, name: Value) -> Feature {
  Feature { ..feature(kind, shape), properties: [Property { key: "name", value: name }] }
}

fn dot_at(x: Int) -> Shape { Shape { strokes: [points([(x, 0)])] } }
fn spot(kind: Kind, x: Int, name: Str = "") -> Feature { named(kind, dot_at(x), :text(name)) }

// The top row of a sketch that has a unit for each column, and any line that follows its legend.
fn top_row(contents: [Feature]) -> List<Text> {
  lines = draw(contents, 12, 12, with_names: true)
  [lines[1]] + lines[9..]
}

const one_left_off = "no room for 1 name"

test "a name goes right of its dot, or else left, or else is counted" {
  expect top_row([spot(:sight, 5, "Mill")]) == ["|     *[Mill]|"]
  expect top_row([spot(:sight, 6, "Mill")]) == ["|[Mill]*     |"]
  expect top_row([spot(:sight, 12, "Mill")]) == ["|     [Mill]*|"]
  expect top_row([spot(:sight, 6, "Mills")]) == ["|      *     |", one_left_off]
}

test "a name doesn't touch an earlier one" {
  expect top_row([spot(:sight, 0, "a"), spot(:sight, 4, "b")]) == ["|*[a]*[b]    |"]
  expect top_row([spot(:sight, 11, "a"), spot(:sight, 4, "b")]) == ["| [b]*   [a]*|"]
  expect top_row([spot(:sight, 0, "abc"), spot(:sight, 9, "d")]) == ["|*[abc]   *  |", one_left_off]
}

test "a name goes elsewhere, or nowhere, rather than cover a shelter or a hazard" {
  mill = spot(:sight, 5, "Old")
  expect top_row([mill, spot(:shelter, 6)]) == ["|[Old]*S     |"]
  expect top_row([mill, spot(:hazard, 10)]) == ["|[Old]*    ! |"]
  expect top_row([mill, spot(:hazard, 11)]) == ["|     *[Old]!|"]
  expect top_row([mill, spot(:hazard, 8), spot(:shelter, 8), spot(:shelter, 0)])
    == ["|S    *  $   |", one_left_off]

  flood = area(:hazard, [points([(0, 0), (12, 0), (12, 12), (0, 12)])])
  expect top_row([spot(:shelter, 5, "Hut"), flood]) == ["|!!!!!$!!!!!!|", one_left_off]
}

test "a sight that's under a name isn't named" {
  expect top_row([spot(:shelter, 4, "Hut"), spot(:sight, each(5..10), "a")])
    == ["|    S[Hut]  |", one_left_off]
}

test "only the first dot in a character can be named, even if it has no name" {
  mill = spot(:sight, 5, "Old")
  expect top_row([spot(:shelter, 5, "Hut"), mill]) == ["|     S[Hut] |", one_left_off]
  expect top_row([spot(:shelter, 5), mill, mill]) == ["|     S      |", "no room for 2 names"]
  expect top_row([spot(:lake, 5, "Tarn"), mill, spot(:sight, 5)]) == ["|     *[Old] |"]
}

test "just a single dot is named, and just by a string or a number" {
  (here, there) = (points([(1, 0)]), points([(2, 0)]))
  expect top_row([named(:sight, Shape { strokes: [here, here] }, :number("4.50"))])
    == ["| *[4.50]    |"]

  unnamed = each(
    named(:sight, dot_at(1), :flag(true)),
    feature(:sight, dot_at(1)),
    spot(:road, 1, "a"),
    named(:sight, Shape { strokes: [here + there] }, :text("a")),
    named(:sight, Shape { strokes: [here, there] }, :text("a")),
    named(:sight, Shape { rings: [everywhere], strokes: [here] }, :text("a")),
    named(:sight, Shape {}, :text("a")),
  )
  expect draw([unnamed], 40, 40, with_names: true) == draw([unnamed], 40, 40)
}

test "a name's own letters aren't taken for shelters or hazards" {
  lines = draw([spot(:sight, 0, "$S!")], 6, 6, with_names: true)
  expect lines[1] == "|*[$S!]|"
  expect lines[5..] == ["* sight"]
}

table Name | text: Str {
  empty    | ""
  short    | "é"
  tricky   | "]S["
  long     | "Old Mill"
}

table Sort | kind: Kind {
  sight    | :sight
  shelter  | :shelter
  hazard   | :hazard
  lake     | :lake
}

// These fill two rows of a tile that's 20 units and 20 characters wide, so they often meet.
type Across = Int where 0 <= it <= 20
type Down = Int where 0 <= it <= 2
data Spot { sort: Sort, x: Across, y: Down, name: Name }

fn Spot.as_feature(self) -> Feature {
  named(@sort.kind, Shape { strokes: [points([(@x, @y)])] }, :text(@name.text))
}

// The column and the line, counting the frame.
fn Spot.place(self) -> (Int, Int) { (min(@x, 19) + 1, @y / 2 + 1) }

// Writes the names on the text of a sketch that has none, keeping a list of where they went.
fn with_names_added(plain: [Text], spots: [Spot]) -> List<Text> {
  dots = spots.filter(one => one.sort is not :lake)
  var lines = plain.map(line => line.char_list()), spans = List<(Int, Int, Int)>(), missing = 0
  for at, dot in dots {
    if dot.name is :empty { continue }
    (column, line) = dot.place()
    letters = "[{dot.name.text}]".char_list()
    free = [column + 1, column - letters.size].filter(first => {
      last = first + letters.size - 1
      first >= 1
        and last <= 20
        and not plain[line].bytes[first..=last].any(mark => mark is 'S' | '!' | '$')
        and spans.all(((other, from, to)) => other != line or last + 1 < from or to + 1 < first)
    })

    if free.is_empty() or dots[..at].any(earlier => earlier.place() == dot.place()) {
      missing += 1
      continue
    }

    spans.push((line, free[0], free[0] + letters.size - 1))
    for offset, letter in letters { lines[line][free[0] + offset] = letter }
  }

  var texts = lines.map(line => line.map(letter => "{letter}").join(""))
  if missing == 1 { texts.push(one_left_off) }
  if missing > 1 { texts.push("no room for {missing} names") }
  texts
}

test "names are placed as a plain model places them" (
  spots: List<Spot>,
  corners: List<(Across, Down)>,
) {
  var contents = spots.map(one => one.as_feature())
  if not corners.is_empty() {
    outline = points(corners.map(((x, y)) => (x, y)))
    contents.push(area(each(Kind.road, Kind.hazard), [outline]))
  }

  expect draw(contents, 20, 20, with_names: true) == with_names_added(draw(contents, 20, 20), spots)
}
