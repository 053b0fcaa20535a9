import ./input

const max_zoom = 4

fn mill() -> Feature {
  line = `{"id":1,"kind":"sight","importance":30,"point":[0,0],`
    + `"properties":{"star":true,"name":"Mill","fee":4.50}}`
  input.parse(line)[0]
}

fn schedule_of(features: [Feature], lines: [Str]) -> Schedule {
  Schedule.of(features, rules.parse(lines.join("\n")), max_zoom)
}

fn mill_under(lines: [Str]) -> Source { schedule_of([mill()], lines).sources[0] }

fn mill_meets(conditions: Str) -> Bool {
  mill_under([`{"from":1,` + conditions + "}"]).first_zoom == 1
}

test "a rule matches a feature that meets all of its conditions" {
  expect mill_meets(`"kind":"sight","below":31,"where":{"fee":4.50,"star":true}`)
  expect not mill_meets(`"kind":"road","below":31,"where":{"fee":4.50,"star":true}`)
  expect not mill_meets(`"kind":"sight","below":30,"where":{"fee":4.50,"star":true}`)
  expect not mill_meets(`"kind":"sight","below":31,"where":{"fee":4.50,"star":false}`)
  expect mill_meets(`"where":{}`)
}

test "properties match by type and value, and numbers as they're written" {
  expect mill_meets(`"where":{"name":"\u004dill"}`)
  wanted = each(`{"fee":4.5}`, `{"fee":"4.50"}`, `{"star":"true"}`, `{"*":true}`, `{"open":false}`)
  expect not mill_meets(`"where":` + wanted)
}

test "the first matching rule decides, and what none decides is there from zoom 0" {
  source = mill_under([
    `{"kind":"road","from":4}`,
    `{"properties":["fee"],"from":3}`,
    `{"from":2}`,
    `{"from":1}`,
    `{"properties":["name","fee","s*"],"from":1}`,
  ])
  expect source.first_zoom == 2
  expect source.property_zooms == [0, 1, 3]
  expect mill_under([`{"properties":["*"],"from":3}`]).first_zoom == 0
}

test "properties keep their order, and a held-back one still matches" {
  source = mill_under([
    `{"properties":["fee"],"from":1}`,
    `{"properties":["name"],"from":3}`,
    `{"where":{"name":"Mill"},"properties":["*"],"from":2}`,
  ])
  zoom = each(0..4)
  expect source.properties_at(zoom).map(property => property.key).join(" ")
    == ["", "fee", "star fee", "star name fee"][zoom]
}

test "a zoom beyond the deepest counts as the deepest" {
  source = mill_under([`{"from":5}`, `{"properties":["*"],"from":30}`])
  expect source.first_zoom == max_zoom
  expect source.properties_at(max_zoom) == mill().properties
}

test "no rule matches a shelter or a hazard" {
  warning = Feature { ..mill(), kind: each(:shelter, :hazard) }
  found = schedule_of([warning], [`{"from":4}`, `{"properties":["*"],"from":4}`])
  expect found.sources[0].first_zoom == 0
  expect found.sources[0].properties_at(0) == warning.properties
  expect found.counts == [0, 0]
}

test "a rule counts each feature that it decided anything about, once" {
  bare = Feature { ..mill(), properties: [] }
  lines = [
    `{"from":0}`,
    `{"from":1}`,
    `{"properties":["phone"],"from":1}`,
    `{"properties":["star","fee","fee"],"from":0}`,
    `{"properties":["*"],"from":1}`,
    `{"properties":["name"],"from":1}`,
  ]
  expect schedule_of([mill(), bare, mill()], lines).counts == [3, 0, 0, 2, 2, 0]
}
