// Reads features from JSON Lines, one feature on each line.
import json { Json }
import ./features { Feature, Id, Kind }
import ./geometry { Coordinate, Point, Shape }
import ./json_lines { Line, Object, UnknownFields }

type Pair = (Coordinate, Coordinate)
type LinePairs = List<Pair> where it.size >= 2, "needs at least 2 points"
type RingPairs = List<Pair> where it.size >= 3, "needs at least 3 points"
type AreaRings = List<RingPairs> where it.size >= 1, "needs at least 1 ring"

data Record is Json {
  id: Id,
  kind: Kind,
  importance: Int,
  point: Pair?,
  line: LinePairs?,
  area: AreaRings?,
  properties: Object = Map(),
  unknown: UnknownFields,
}

fn points_of(pairs: [Pair]) -> List<Point> { pairs.map(((x, y)) => Point { x, y }) }

// Returns none unless the record has exactly one geometry.
fn Record.shape(self) -> Shape? {
  match (@point, @line, @area) {
    (some(pair), none, none) => Shape { strokes: [points_of([pair])] }
    (none, some(pairs), none) => Shape { strokes: [points_of(pairs)] }
    (none, none, some(rings)) => Shape { rings: rings.map(pairs => points_of(pairs)) }
    else => none
  }
}

// Unlike a rule's decoder, this one is lenient: it takes a null for a missing field. It would also
// take half of a surrogate pair for U+FFFD, so that's refused first.
fn decode(line: Line) -> Record {
  if json.has_lone_surrogate(line.text) { fail line.bad("has half of a surrogate pair") }
  json.decode<Record>(line.text) catch e { fail line.bad("{e}") }
}

fn parse_feature(line: Line) -> Feature {
  record = decode(line)
  line.refuse_unknown(record.unknown)
  shape = record.shape() else fail line.bad("needs exactly one of point, line and area")
  properties = line.properties_of(record.properties, "property")
  Feature { id: record.id, kind: record.kind, importance: record.importance, properties, shape }
}

// A point counts as a line.
spec fn is_line_or_area(shape: Shape) -> Bool {
  shape.strokes.size == if shape.rings.is_empty() { 1 } else { 0 }
}

pub fn parse(source: [u8]) -> List<Feature> {
  // The promises about a built map rely on these.
  claim if succeeds { features.have_distinct_ids(result) }
  claim if succeeds {
    every feature in result { is_line_or_area(feature.shape) }
  }

  // No shelter is lost on the way in: each line that isn't blank gives a feature.
  claim if succeeds {
    result.size == json_lines.split(source).count(line => not line.trim().is_empty())
  }

  var parsed = List<Feature>(), line_of_id = Map<Id, Int>()
  for done, line in json_lines.lines_of(:features, source) {
    invariant parsed.size == done
    invariant features.have_distinct_ids(parsed)
    invariant every earlier in parsed {
      line_of_id.has(earlier.id) and is_line_or_area(earlier.shape)
    }

    feature = parse_feature(line)
    if line_of_id.get(feature.id) is some(earlier) {
      fail line.bad("id {feature.id} is already used on line {earlier}")
    }

    line_of_id[feature.id] = line.number
    parsed.push(feature)
  }

  parsed
}
