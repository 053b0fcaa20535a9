// A shape in a tile, as steps for a pen that starts at the tile's north-west corner.
import ./geometry { Coordinate, Point, Shape }
import ./grid { TileSize }
import ./wire { Damaged, Reader }

// A step is stored as one number, with its position here in the low two bits, and above them the
// count of the points that follow.
type Step = end | move | line | close

fn put_step(edit out: List<u8>, edit pen: Point, step: Step, points: [Point]) {
  wire.put_number(edit out, points.size * 4 + Int(step))
  for point in points {
    wire.put_signed(edit out, point.x - pen.x)
    wire.put_signed(edit out, point.y - pen.y)
    pen = point
  }
}

fn each_step(shape: Shape, visit: fn(Step, [Point])) {
  for ring in shape.rings {
    visit(:move, ring[..1])
    if ring.size > 1 { visit(:line, ring[1..]) }
    visit(:close, [])
  }

  for stroke in shape.strokes {
    visit(:move, stroke[..1])
    if stroke.size > 1 { visit(:line, stroke[1..]) }
  }
}

pub fn put(edit out: List<u8>, shape: Shape) {
  var pen = Point { x: 0, y: 0 }
  each_step(shape, (step, points) => put_step(edit out, edit pen, step, points))
  put_step(edit out, edit pen, :end, [])
}

// A line for each ring and stroke, such as "move 1,2 line 5,2 5,7 close".
pub fn describe(shape: Shape) -> List<Text> {
  var lines = List<Text>()
  each_step(shape, (step, points) => {
    words = step.name + points.map(point => " {point.x},{point.y}").join("")
    if step is :move { lines.push(words) } else { lines[lines.size - 1].add(" {words}") }
  })

  lines
}

fn read_coordinate(edit reader: Reader, from: Coordinate, size: TileSize) -> Coordinate {
  change = reader.signed()
  if not (-from <= change <= size - from) { fail Damaged {} }
  from + change
}

fn read_point(edit reader: Reader, edit pen: Point, size: TileSize) -> Point {
  pen.x = read_coordinate(edit reader, pen.x, size)
  pen.y = read_coordinate(edit reader, pen.y, size)
  pen
}

pub fn read(edit reader: Reader, size: TileSize) -> Shape {
  var shape = Shape {}, pen = Point { x: 0, y: 0 }
  loop {
    number = reader.number()
    match (Step.all[number % 4], number / 4) {
      (:move, 1) => shape.strokes.push([read_point(edit reader, edit pen, size)])
      (:line, count) => {
        edit stroke = shape.strokes.last() else fail Damaged {}
        for _ in 0..count { stroke.push(read_point(edit reader, edit pen, size)) }
      }
      (:close, 0) => shape.rings.push(shape.strokes.pop() else fail Damaged {})
      (:end, 0) => return shape
      else => fail Damaged {}
    }
  }
}
