fn refusal(source: Str) -> Text {
  _ = parse(source) catch e { return "{e.number}: {e.reason}" }
  "accepted"
}

test "reads each field of a rule" {
  source = `{"kind":"sight","below":-2,"where":{"fee":4.50,"open":true,"name":"Hütte"},`
    + `"properties":["phone","*"],"from":30}`
  expect parse(source) == [
    Rule {
      line: 1,
      from: 30,
      kind: :sight,
      below: -2,
      required: [
        Property { key: "fee", value: :number("4.50") },
        Property { key: "open", value: :flag(true) },
        Property { key: "name", value: :text("Hütte") },
      ],
      properties: ["phone", "*"],
    },
  ]
}

test "blank lines and a byte-order mark are skipped, and a rule keeps its line's number" {
  expect parse("\u{feff}\r\n" + `{"from":0}` + "\n \t\n" + `{"from":2.0,"where":{}}`)
    == [Rule { line: 2, from: 0 }, Rule { line: 4, from: 2 }]
  expect parse(each("", "\u{feff}", "\n \r\n")).is_empty()
}

test "the first bad line is the one that's reported" {
  expect refusal(`{"from":1}` + "\n\nroad\n[]")
    == "3: must be JSON, but has a syntax error at byte 0"
}

test "a rule is an object with a zoom, and no unknown or repeated field" {
  expect refusal("[1]") == "1: must be an object"
  expect refusal(`{"kind":"road"}`) == `1: "from": is needed`
  expect refusal(each(`{"from":-1}`, `{"from":31}`)) == `1: "from": must be 0 to 30`
  expect refusal(each(`{"from":1.5}`, `{"from":"1"}`)) == `1: "from": must be a whole number`
  expect refusal(`{"from":1,"from":2}`) == `1: "from": appears twice`
  expect refusal(`{"from":1,"above":2}`) == `1: "above" isn't a known field`
}

test "a rule can't be about shelters or hazards" {
  kind = each("shelter", "hazard")
  expect refusal("\{\"from\":0,\"kind\":\"{kind}\"}")
    == "1: no rule can match a {kind}, which is at every zoom"
}

test "a null isn't taken for a missing field" {
  field = each("kind", "below", "where", "properties")
  expect refusal("\{\"from\":1,\"{field}\":null}") == "1: \"{field}\": is null"
}

test "a bad condition or list of properties is refused" {
  expect refusal(`{"from":1,"kind":"Road"}`).starts_with(`1: "kind": must be sea, forest,`)
  expect refusal(`{"from":1,"below":0.5}`) == `1: "below": must be a whole number`
  expect refusal(`{"from":1,"where":[]}`) == `1: "where": must be an object`
  expect refusal(`{"from":1,"where":{"a":` + each("null", "[]", `{}`) + "}}")
    == `1: "where": "a" must be a string, a number, true or false`
  expect refusal(`{"from":1,"properties":[]}`) == `1: "properties": needs at least 1 name`
  expect refusal(`{"from":1,"properties":"*"}`) == `1: "properties": must be a list`
  expect refusal(`{"from":1,"properties":[1]}`) == `1: "properties[0]": must be a string`
}

test "half of a surrogate pair is refused, in a string or a key" {
  field = each(`"where":{"a":"\ud800"}`, `"where":{"\udc00":1}`, `"properties":["a\ud800b"]`)
  expect refusal(`{"from":1,` + field + "}") == `1: "*": has half of a surrogate pair`
  expect parse(`{"from":1,"properties":["\ud83d\ude00 \ufffd \\ud800"]}`)[0].properties
    == [`😀 � \ud800`]
}
