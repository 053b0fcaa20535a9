// Draws a tile in characters.
import ./features { Feature, Kind }
import ./geometry { Point, Ring, Shape, Side, Stroke }
import ./grid { TileSize }

// In characters. No terminal is wider.
pub type Width = Int where 1 <= it <= 2000

table symbol(kind: Kind) -> Char {
  :sea     => '~'
  :forest  => '^'
  :lake    => 'o'
  :river   => '='
  :trail   => '.'
  :road    => '#'
  :sight   => '*'
  :hazard  => '!'
  :shelter => 'S'
}

// What one character of the picture shows. A letter is a part of a name, or one of its brackets.
type Mark = blank | one(Kind) | shelter_and_hazard | letter(Char)

fn Mark.character(self) -> Char {
  match self {
    :blank => ' '
    :one(kind) => symbol(kind)
    :shelter_and_hazard => '$'
    :letter(letter) => letter
  }
}

fn Mark.is_warning(self) -> Bool { self is :one(:shelter | :hazard) | :shelter_and_hazard }

// Later kinds cover earlier ones, except that a shelter and a hazard share the character.
fn Mark.adding(self, kind: Kind) -> Mark {
  match (self, kind) {
    (:shelter_and_hazard, _) | (:one(:shelter), :hazard) | (:one(:hazard), :shelter) =>
      :shelter_and_hazard
    (:one(present), _) if Int(present) > Int(kind) => self
    else => :one(kind)
  }
}

type Canvas { size: TileSize, width: Width, rows: List<List<Mark>> }
  // Once a character shows a shelter or a hazard, nothing that's drawn later hides it.
  claim every method { hides_nothing(old @rows, @rows) }
  // Every row keeps its number of characters.
  claim every row in @rows { row.size == @width }

spec fn stands_for(character: Char, kind: Kind) -> Bool {
  (kind is :shelter and character is 'S' | '$') or (kind is :hazard and character is '!' | '$')
}

spec fn shows_warning(rows: [List<Mark>], column: Int, row: Int, kind: Kind) -> Bool {
  0 <= row < rows.size
    and 0 <= column < rows[row].size
    and rows[row][column] is not :letter(_)
    and stands_for(rows[row][column].character(), kind)
}

spec fn hides_nothing(earlier: [List<Mark>], later: [List<Mark>]) -> Bool {
  every column: Int, row: Int, kind: Kind {
    if shows_warning(earlier, column, row, kind) { shows_warning(later, column, row, kind) }
  }
}

// A character is about twice as tall as it is wide, so a square has half as many rows as columns.
fn Canvas.new(size: TileSize, width: Width) -> Canvas {
  blank: List<Mark> = List.filled(width, :blank)
  Canvas { size, width, rows: List.filled(width.ceil_div(2), blank) }
}

// Lines are placed in fractions of a character, or a shore would stray from its fill.
const fractions = 256

// A position along a side of `count` characters. The tile's far edge is in the last of them.
fn Canvas.locate(self, coordinate: Int, count: Int) -> Int {
  min(coordinate * count * fractions / @size, count * fractions - 1)
}

fn Canvas.mark(edit self, column: Int, row: Int, kind: Kind) {
  claim if kind is :shelter | :hazard { shows_warning(@rows, column, row, kind) }

  @rows[row][column] = @rows[row][column].adding(kind)
}

fn Canvas.draw_segment(edit self, from: Point, to: Point, kind: Kind) {
  (from_x, to_x) = (@locate(from.x, @width), @locate(to.x, @width))
  (from_y, to_y) = (@locate(from.y, @rows.size), @locate(to.y, @rows.size))
  steps = max((to_x - from_x).abs(), (to_y - from_y).abs()) / fractions + 1
  for step in 0..=steps {
    x = geometry.interpolate(from_x, to_x, step, steps)
    y = geometry.interpolate(from_y, to_y, step, steps)
    @mark(x / fractions, y / fractions, kind)
  }
}

fn Canvas.draw_stroke(edit self, stroke: Stroke, kind: Kind) {
  var pen = stroke[0]
  for point in stroke {
    @draw_segment(pen, point, kind)
    pen = point
  }
}

fn Canvas.fill_row(edit self, row: Int, sides: [Side], kind: Kind) {
  // Scaled by this, the middle of the row is at a whole number.
  scale = 2 * @rows.size
  middle = (2 * row + 1) * @size
  var crossings = List<F64>()
  for Side { from, to, .. } in sides {
    if (from.y * scale <= middle) == (to.y * scale <= middle) { continue }
    share = F64(middle - from.y * scale) / F64((to.y - from.y) * scale)
    crossings.push((F64(from.x) + share * F64(to.x - from.x)) * F64(@width) / F64(@size))
  }

  if crossings.is_empty() { return }
  crossings.sort_by(x => x)
  for column in 0..@width {
    if crossings.partition_point(x => x <= F64(column) + 0.5) % 2 == 1 { @mark(column, row, kind) }
  }
}

// The shore is drawn too, so that an area smaller than a character still shows.
fn Canvas.draw_area(edit self, rings: [Ring], kind: Kind) {
  sides = geometry.sides(rings).list()
  for row in 0..@rows.size { @fill_row(row, sides, kind) }
  for side in sides {
    if not grid.is_along_border(side, @size) { @draw_segment(side.from, side.to, kind) }
  }
}

// A sight, a shelter or a hazard that's at just one point. Its name is empty if it has none.
data Dot { column: Size, row: Size, name: List<Char> }

// An area that has shrunk to a point leaves a dot there for each of its rings.
fn only_point(shape: Shape) -> Point? {
  point = (try shape.strokes.first())[0]
  is_dot = shape.rings.is_empty() and shape.strokes.all(stroke => stroke == [point])
  if is_dot { point } else { none }
}

fn Canvas.dot_of(self, feature: Feature) -> Dot? {
  if feature.kind is not :sight | :shelter | :hazard { return none }
  point = try only_point(feature.shape)
  Dot {
    column: @locate(point.x, @width) / fractions,
    row: @locate(point.y, @rows.size) / fractions,
    name: feature.label().name.char_list(),
  }
}

// A name stays within the frame, covers no shelter or hazard, and doesn't touch another name.
spec fn is_free(marks: [Mark], start: Int, end: Int) -> Bool {
  0 <= start <= end <= marks.size and every at, mark in marks {
    if mark is :letter(_) {
      at < start - 1 or at > end
    } else {
      at < start or at >= end or mark.character() is not 'S' | '!' | '$'
    }
  }
}

fn has_room(marks: [Mark], start: Int, end: Int) -> Bool {
  claim result == is_free(marks, start, end)

  0 <= start <= end <= marks.size
    and not marks[start..end].any(mark => mark.is_warning())
    and not marks[max(start - 1, 0)..min(end + 1, marks.size)].any(mark => mark is :letter(_))
}

// The column where a name of this length starts: right of its dot if there's room, or else left.
fn find_room(marks: [Mark], column: Size, length: Size) -> Int? {
  if has_room(marks, column + 1, column + 1 + length) { return column + 1 }
  if has_room(marks, column - length, column) { return column - length }
  none
}

// The whole name is there from this column on, in its brackets.
spec fn spells(marks: [Mark], start: Int, name: [Char]) -> Bool {
  0 <= start
    and start + name.size + 2 <= marks.size
    and marks[start] == :letter('[')
    and marks[start + name.size + 1] == :letter(']')
    and every at, letter in name { marks[start + 1 + at] == :letter(letter) }
}

// The dot's name is right beside it, and no name covers the dot itself.
spec fn is_named(dot: Dot, rows: [List<Mark>]) -> Bool {
  marks = rows.get(dot.row) else return false
  dot.column < marks.size
    and marks[dot.column] is not :letter(_)
    and (spells(marks, dot.column + 1, dot.name)
      or spells(marks, dot.column - dot.name.size - 2, dot.name))
}

// Returns false if there's no room.
fn Canvas.write_name(edit self, dot: Dot) -> Bool {
  require dot.row < @rows.size, dot.column < @width
  spec marks = old @rows[dot.row]
  spec right = dot.column + 1
  spec left = dot.column - dot.name.size - 2
  claim if is_free(marks, right, right + dot.name.size + 2) {
    result and spells(@rows[dot.row], right, dot.name)
  } else if is_free(marks, left, dot.column) {
    result and spells(@rows[dot.row], left, dot.name)
  } else {
    not result and @rows == old @rows
  }

  claim if result { is_named(dot, @rows) }
  claim every earlier: Dot {
    if is_named(earlier, old @rows) { is_named(earlier, @rows) }
  }

  letters = ['['] + dot.name + [']']
  start = find_room(@rows[dot.row], dot.column, letters.size) else return false
  for at, letter in letters {
    invariant every column, mark in @rows[dot.row] {
      mark
        == if start <= column < start + at {
          :letter(letters[column - start])
        } else {
          marks[column]
        }
    }

    @rows[dot.row][start + at] = :letter(letter)
  }

  true
}

// Returns how many names were left off. Only the first dot in a character can be named.
fn Canvas.write_names(edit self, dots: [Dot]) -> Int {
  // Each name is written whole, beside its own dot, or is counted.
  claim dots.count(dot => not dot.name.is_empty() and not is_named(dot, @rows)) <= result

  var taken = Set<(Size, Size)>(), left_off = 0
  for dot in dots {
    is_first = not taken.has((dot.column, dot.row))
    taken.add((dot.column, dot.row))
    if dot.name.is_empty() { continue }
    is_written = is_first and @write_name(dot)
    if not is_written { left_off += 1 }
  }

  left_off
}

fn Canvas.framed(self) -> List<Text> {
  claim every line in result { line.char_count() == @width + 2 }

  border = "+{"-".repeat(@width)}+"
  var lines: List<Text> = [border]
  for row in @rows {
    invariant every done in lines { done.char_count() == @width + 2 }

    var line = ""
    for at, mark in row {
      invariant line.char_count() == at

      line.push_char(mark.character())
    }

    lines.push("|{line}|")
  }

  lines + [border]
}

// Returns the lines of the picture, a legend, and then a count of any names that were left off.
pub fn draw(
  contents: [Feature],
  size: TileSize,
  width: Width,
  with_names: Bool = false,
) -> List<Text> {
  var canvas = Canvas.new(size, width)
  for feature in contents {
    canvas.draw_area(feature.shape.rings, feature.kind)
    for stroke in feature.shape.strokes { canvas.draw_stroke(stroke, feature.kind) }
  }

  kinds = Kind.all.filter(kind => contents.any(feature => feature.kind == kind))
  var legend = kinds.map(kind => "{symbol(kind)} {kind.name}").join("  ")
  if canvas.rows.any(row => row.has(:shelter_and_hazard)) { legend.add("  $ shelter and hazard") }
  var footer: List<Text> = [if kinds.is_empty() { "nothing is in this tile" } else { legend }]
  if with_names {
    dots = contents.filter_map(feature => canvas.dot_of(feature))
    left_off = canvas.write_names(dots)
    if left_off > 0 {
      footer.push("no room for {left_off.with_noun("name", "names")}")
    }
  }

  canvas.framed() + footer
}
