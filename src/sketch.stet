// Draws a tile in characters.
import ./features { Feature, Kind }
import ./geometry { Point, Ring, Stroke }
import ./grid { TileSize }

// In characters. No terminal is wider.
pub type Width = Int where 1 <= it <= 2000

table symbol(kind: Kind) -> Char {
  :sea     => '~'
  :forest  => '^'
  :lake    => 'o'
  :river   => '='
  :trail   => '.'
  :road    => '#'
  :sight   => '*'
  :hazard  => '!'
  :shelter => 'S'
}

// What one character of the picture shows.
type Mark = blank | one(Kind) | shelter_and_hazard

fn Mark.character(self) -> Char {
  match self {
    :blank => ' '
    :one(kind) => symbol(kind)
    :shelter_and_hazard => '$'
  }
}

// Later kinds cover earlier ones, except that a shelter and a hazard share the character.
fn Mark.adding(self, kind: Kind) -> Mark {
  match (self, kind) {
    (:shelter_and_hazard, _) | (:one(:shelter), :hazard) | (:one(:hazard), :shelter) =>
      :shelter_and_hazard
    (:one(present), _) if Int(present) > Int(kind) => self
    else => :one(kind)
  }
}

type Canvas { size: TileSize, width: Width, rows: List<List<Mark>> }
  // Once a character shows a shelter or a hazard, nothing that's drawn later hides it.
  claim every method { hides_nothing(old @rows, @rows) }

spec fn stands_for(character: Char, kind: Kind) -> Bool {
  (kind is :shelter and character is 'S' | '$') or (kind is :hazard and character is '!' | '$')
}

spec fn shows_warning(rows: [List<Mark>], column: Int, row: Int, kind: Kind) -> Bool {
  0 <= row < rows.size
    and 0 <= column < rows[row].size
    and stands_for(rows[row][column].character(), kind)
}

spec fn hides_nothing(earlier: [List<Mark>], later: [List<Mark>]) -> Bool {
  every column: Int, row: Int, kind: Kind {
    if shows_warning(earlier, column, row, kind) { shows_warning(later, column, row, kind) }
  }
}

// A character is about twice as tall as it is wide, so a square has half as many rows as columns.
fn Canvas.new(size: TileSize, width: Width) -> Canvas {
  blank: List<Mark> = List.filled(width, :blank)
  Canvas { size, width, rows: List.filled(width.ceil_div(2), blank) }
}

// Lines are placed in fractions of a character, or a shore would stray from its fill.
const fractions = 256

// A position along a side of `count` characters. The tile's far edge is in the last of them.
fn Canvas.locate(self, coordinate: Int, count: Int) -> Int {
  min(coordinate * count * fractions / @size, count * fractions - 1)
}

fn Canvas.mark(edit self, column: Int, row: Int, kind: Kind) {
  claim if kind is :shelter | :hazard { shows_warning(@rows, column, row, kind) }

  @rows[row][column] = @rows[row][column].adding(kind)
}

fn Canvas.draw_segment(edit self, from: Point, to: Point, kind: Kind) {
  (from_x, to_x) = (@locate(from.x, @width), @locate(to.x, @width))
  (from_y, to_y) = (@locate(from.y, @rows.size), @locate(to.y, @rows.size))
  steps = max((to_x - from_x).abs(), (to_y - from_y).abs()) / fractions + 1
  for step in 0..=steps {
    x = geometry.interpolate(from_x, to_x, step, steps)
    y = geometry.interpolate(from_y, to_y, step, steps)
    @mark(x / fractions, y / fractions, kind)
  }
}

fn Canvas.draw_stroke(edit self, stroke: Stroke, kind: Kind) {
  var pen = stroke[0]
  for point in stroke {
    @draw_segment(pen, point, kind)
    pen = point
  }
}

fn Canvas.fill_row(edit self, row: Int, sides: [(Point, Point)], kind: Kind) {
  // Scaled by this, the middle of the row is at a whole number.
  scale = 2 * @rows.size
  middle = (2 * row + 1) * @size
  var crossings = List<F64>()
  for (a, b) in sides {
    if (a.y * scale <= middle) == (b.y * scale <= middle) { continue }
    share = F64(middle - a.y * scale) / F64((b.y - a.y) * scale)
    crossings.push((F64(a.x) + share * F64(b.x - a.x)) * F64(@width) / F64(@size))
  }

  if crossings.is_empty() { return }
  crossings.sort_by(x => x)
  for column in 0..@width {
    if crossings.partition_point(x => x <= F64(column) + 0.5) % 2 == 1 { @mark(column, row, kind) }
  }
}

// The shore is drawn too, so that an area smaller than a character still shows.
fn Canvas.draw_area(edit self, rings: [Ring], kind: Kind) {
  sides = rings.flat_map(geometry.sides)
  for row in 0..@rows.size { @fill_row(row, sides, kind) }
  for (a, b) in sides {
    if not grid.is_along_border(a, b, @size) { @draw_segment(a, b, kind) }
  }
}

fn Canvas.framed(self) -> List<Text> {
  border = "+{"-".repeat(@width)}+"
  var lines: List<Text> = [border]
  for row in @rows {
    var line = ""
    for mark in row { line.push_char(mark.character()) }
    lines.push("|{line}|")
  }

  lines + [border]
}

// Returns the lines of the picture, and then a legend.
pub fn draw(contents: [Feature], size: TileSize, width: Width) -> List<Text> {
  var canvas = Canvas.new(size, width)
  for feature in contents {
    canvas.draw_area(feature.shape.rings, feature.kind)
    for stroke in feature.shape.strokes { canvas.draw_stroke(stroke, feature.kind) }
  }

  kinds = Kind.all.filter(kind => contents.any(feature => feature.kind == kind))
  var legend = kinds.map(kind => "{symbol(kind)} {kind.name}").join("  ")
  if canvas.rows.any(row => row.has(:shelter_and_hazard)) { legend.add("  $ shelter and hazard") }
  canvas.framed() + [if kinds.is_empty() { "nothing is in this tile" } else { legend }]
}
