// Rules say from which zoom features and properties show. A file has one on each line, in JSON.
import format
import json { Json }
import ./features { Feature, Kind, Property }
import ./index { Zoom }
import ./input

pub data Rule {
  line: Int,
  from: Zoom,
  kind: Kind? = none,
  below: Int? = none,
  required: List<Property> = [],
  properties: List<Text> = [],  // With none, the rule is about the feature itself.
}

// With no key, whether the rule would decide the feature itself, and with one, that property of it.
// This is spelled out apart from the code, so that a slip there can't pass for right.
pub spec fn Rule.applies(self, feature: Feature, key: Text?) -> Bool {
  @is_met_by(feature) and match key {
    some(name) => @properties.has(name) or @properties.has("*")
    none => @properties.size == 0
  }
}

spec fn Rule.is_met_by(self, feature: Feature) -> Bool {
  feature.kind is not :shelter | :hazard
    and (@kind is none or @kind == feature.kind)
    and (if @below is some(below) { feature.importance < below })
    and every wanted in @required { feature.properties.has(wanted) }
}

fn Rule.matches(self, feature: Feature) -> Bool {
  claim result == @is_met_by(feature)

  if feature.kind.is_essential { return false }
  if @kind is some(kind) and feature.kind != kind { return false }
  if @below is some(below) and feature.importance >= below { return false }
  @required.all(property => feature.properties.has(property))
}

pub fn Rule.names(self, key: Str) -> Bool {
  claim result == (@properties.has(key) or @properties.has("*"))

  @properties.any(name => name == key or name == "*")
}

// The positions of the rules that match the feature, in order.
pub fn matching(rules: [Rule], feature: Feature) -> List<Size> {
  claim result.is_sorted()
  claim every at in result { at < rules.size and rules[at].is_met_by(feature) }
  claim every at, rule in rules {
    if rule.is_met_by(feature) { result.has(at) }
  }

  var found = List<Size>()
  for at, rule in rules {
    if rule.matches(feature) { found.push(at) }
  }

  found
}

pub data BadRule { line: Int, reason: Text }

type Names = List<Text> where it.size >= 1, "needs at least 1 name"

data Record {
  from: Zoom,
  kind: Kind?,
  below: Int?,
  required: Map<Text, json.Tree> = Map(),
  properties: Names?,
  unknown: format.Flat<Map<Text, json.Tree>>,
}

// If a null passed for a missing field, the rule would hold back more than was meant.
Record is Json {
  null_is_none = false
  required as "where"
}

fn parse_line(text: [u8], line: Int) -> Rule {
  record = json.decode_strict<Record>(text, ignores_unknown_names: true) catch e {
    fail BadRule { line, reason: "{e}" }
  }

  // The decoder's own complaint wouldn't name the field.
  if record.unknown.value.keys().first() is some(name) {
    fail BadRule { line, reason: "{json.quote(name)} isn't a known field" }
  }

  if record.kind is some(kind) and kind.is_essential {
    fail BadRule { line, reason: "no rule can match a {kind.name}, which is at every zoom" }
  }

  var required = List<Property>()
  for key, tree in record.required {
    value = input.value_of(tree) else fail BadRule {
      line,
      reason: "\"where\": {json.quote(key)} must be a string, a number, true or false",
    }

    required.push(Property { key, value })
  }

  properties: List<Text> = if record.properties is some(names) { names } else { [] }
  Rule { line, from: record.from, kind: record.kind, below: record.below, required, properties }
}

pub fn parse(source: [u8]) -> List<Rule> {
  var parsed = List<Rule>()
  for at, text in input.lines_of(source) {
    if not text.trim().is_empty() { parsed.push(parse_line(text, at + 1)) }
  }

  parsed
}
