// Reads features from JSON Lines, one feature on each line.
import format
import json { Json }
import ./features { Feature, Id, Kind, Property, Value }
import ./geometry { Coordinate, Point, Shape }

const byte_order_mark = "\u{feff}"

pub data BadLine { number: Int, reason: Text }

type Pair = (Coordinate, Coordinate)
type LinePairs = List<Pair> where it.size >= 2, "needs at least 2 points"
type RingPairs = List<Pair> where it.size >= 3, "needs at least 3 points"
type AreaRings = List<RingPairs> where it.size >= 1, "needs at least 1 ring"

data Record is Json {
  id: Id,
  kind: Kind,
  importance: Int,
  point: Pair?,
  line: LinePairs?,
  area: AreaRings?,
  properties: Map<Text, json.Tree> = Map(),
  unknown: format.Flat<Map<Text, json.Tree>>,
}

fn points_of(pairs: [Pair]) -> List<Point> { pairs.map(((x, y)) => Point { x, y }) }

// Returns none unless the record has exactly one geometry.
fn Record.shape(self) -> Shape? {
  match (@point, @line, @area) {
    (some(pair), none, none) => Shape { strokes: [points_of([pair])] }
    (none, some(pairs), none) => Shape { strokes: [points_of(pairs)] }
    (none, none, some(rings)) => Shape { rings: rings.map(pairs => points_of(pairs)) }
    else => none
  }
}

pub fn value_of(tree: json.Tree) -> Value? {
  match tree {
    :text(text) => :text(text)
    :number(number) => :number(number.source)
    :bool(flag) => :flag(flag)
    else => none
  }
}

fn parse_line(line: [u8], number: Int) -> Feature {
  // The decoder would read it as U+FFFD.
  if json.has_lone_surrogate(line) {
    fail BadLine { number, reason: "has half of a surrogate pair" }
  }

  record = json.decode<Record>(line) catch e { fail BadLine { number, reason: "{e}" } }
  if record.unknown.value.keys().first() is some(name) {
    fail BadLine { number, reason: "{json.quote(name)} isn't a known field" }
  }

  shape = record.shape()
    else fail BadLine { number, reason: "needs exactly one of point, line and area" }

  var properties = List<Property>()
  for key, tree in record.properties {
    value = value_of(tree) else fail BadLine {
      number,
      reason: "property {json.quote(key)} must be a string, a number, true or false",
    }

    properties.push(Property { key, value })
  }

  Feature { id: record.id, kind: record.kind, importance: record.importance, properties, shape }
}

// A point counts as a line.
spec fn is_line_or_area(shape: Shape) -> Bool {
  shape.strokes.size == if shape.rings.is_empty() { 1 } else { 0 }
}

pub fn lines_of(source: [u8]) -> List<[u8]> {
  (source.strip_prefix(byte_order_mark) else source).lines()
}

pub fn parse(source: [u8]) -> List<Feature> {
  // The promises about a built map rely on these.
  claim if succeeds { features.have_distinct_ids(result) }
  claim if succeeds {
    every feature in result { is_line_or_area(feature.shape) }
  }

  // No shelter is lost on the way in: each line that isn't blank gives a feature.
  claim if succeeds {
    result.size == lines_of(source).count(line => not line.trim().is_empty())
  }

  lines = lines_of(source)
  var parsed = List<Feature>(), line_of_id = Map<Id, Int>()
  for index, line in lines {
    invariant parsed.size == lines[..index].count(done => not done.trim().is_empty())
    invariant features.have_distinct_ids(parsed)
    invariant every earlier in parsed {
      line_of_id.has(earlier.id) and is_line_or_area(earlier.shape)
    }

    if line.trim().is_empty() { continue }
    number = index + 1
    feature = parse_line(line, number)
    if line_of_id.get(feature.id) is some(earlier) {
      fail BadLine { number, reason: "id {feature.id} is already used on line {earlier}" }
    }

    line_of_id[feature.id] = number
    parsed.push(feature)
  }

  parsed
}
