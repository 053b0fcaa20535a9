import ./features { Property }

fn refusal(source: Str) -> Text {
  _ = parse(source) catch e { return "{e.number}: {e.reason}" }
  "accepted"
}

fn road_with(fields: Str) -> Text { `{"id":1,"kind":"road","importance":5,` + fields + "}" }

test "reads a point with its properties" {
  source = `{"id":7,"kind":"shelter","importance":-2,"point":[3,-4],`
    + `"properties":{"name":"Hütte","fee":12.50,"open":true}}`
  expect parse(source) == [
    Feature {
      id: 7,
      kind: :shelter,
      importance: -2,
      properties: [
        Property { key: "name", value: :text("Hütte") },
        Property { key: "fee", value: :number("12.50") },
        Property { key: "open", value: :flag(true) },
      ],
      shape: Shape { strokes: [[Point { x: 3, y: -4 }]] },
    },
  ]
}

test "reads lines and areas, and skips blank lines" {
  expect parse(" \r\n" + road_with(`"line":[[0,0],[5,6]]`))[0].shape
    == Shape { strokes: [points_of([(0, 0), (5, 6)])] }
  expect parse(road_with(`"area":[[[0,0],[5,6],[0,9]]]`))[0].shape
    == Shape { rings: [points_of([(0, 0), (5, 6), (0, 9)])] }
  expect parse("").is_empty()
}

test "a null is taken for a missing field" {
  field = each("line", "area", "properties")
  expect parse(road_with(`"point":[0,0],` + "\"{field}\":null"))
    == parse(road_with(`"point":[0,0]`))
}

test "a blank first line is skipped, even after a byte-order mark" {
  expect refusal("\u{feff}\r\n" + road_with(`"point":[0,0]`)) == "accepted"
}

test "a byte-order mark changes no verdict" {
  source = each("", " ", "\n", "\r\n\n") + each("", "road", road_with(`"point":[0,0]`))
  expect refusal("\u{feff}{source}") == refusal(source)
}

test "a misspelled shelter is refused, so that it can't be dropped as something else" {
  expect refusal(`{"id":1,"kind":"Shelter","importance":1,"point":[0,0]}`)
    == `1: "kind": must be sea, forest, lake, river, trail, road, sight, hazard or shelter`
}

test "a bad geometry is refused" {
  expect refusal(road_with(`"properties":{}`)) == "1: needs exactly one of point, line and area"
  expect refusal(road_with(`"point":[0,0],"line":[[0,0],[1,1]]`))
    == "1: needs exactly one of point, line and area"
  expect refusal(road_with(`"line":[[0,0]]`)) == `1: "line": needs at least 2 points`
  expect refusal(road_with(`"area":[]`)) == `1: "area": needs at least 1 ring`
  expect refusal(road_with(`"area":[[[0,0],[1,1]]]`)) == `1: "area[0]": needs at least 3 points`
  expect refusal(road_with(`"point":[0.5,0]`)) == `1: "point[0]": must be a whole number`
  expect refusal(road_with(`"point":[0,1000000001]`))
    == `1: "point[1]": must be -1000000000 to 1000000000`
}

test "a line that isn't JSON, or has an unknown field, is refused" {
  expect refusal("road") == "1: must be JSON, but has a syntax error at byte 0"
  expect refusal(road_with(`"point":[0,1],"rank":3`)) == `1: "rank" isn't a known field`
}

test "a nested property and a repeated id are refused" {
  expect refusal(road_with(`"point":[0,0],"properties":{"a":[]}`))
    == `1: property "a" must be a string, a number, true or false`
  line = road_with(`"point":[0,0]`)
  expect refusal("{line}\n\n{line}") == "3: id 1 is already used on line 1"
}

test "half of a surrogate pair is refused, in a string or a key" {
  half = each(`"a\ud800b"`, `"\ud83d"`, `"\uDE00"`, `"\ude00\ud83d"`, `"\\\ud800"`)
  properties = each("\{\"name\":{half}}", "\{{half}:1}")
  expect refusal("\n" + road_with(`"point":[0,0],"properties":` + properties))
    == "2: has half of a surrogate pair"
}

test "a whole pair, a real U+FFFD and an escaped backslash are read as they're written" {
  source = road_with(`"point":[0,0],"properties":{"name":"\ud83d\ude00 \ufffd � \\ud800"}`)
  expect parse(source)[0].label().name == `😀 � � \ud800`
}
