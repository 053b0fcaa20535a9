// Rules say from which zoom features and properties show. A file has one on each line, in JSON.
import json { Json }
import ./features { Feature, Kind, Property }
import ./index { Zoom }
import ./json_lines { Line, Object, UnknownFields }

pub data Rule {
  line: Int,
  from: Zoom,
  kind: Kind? = none,
  below: Int? = none,
  required: List<Property> = [],
  properties: List<Text> = [],  // With none, the rule is about the feature itself.
}

// With no key, whether the rule would decide the feature itself, and with one, that property of it.
// This is spelled out apart from the code, so that a slip there can't pass for right.
pub spec fn Rule.applies(self, feature: Feature, key: Text?) -> Bool {
  @is_met_by(feature) and match key {
    some(name) => @properties.has(name) or @properties.has("*")
    none => @properties.size == 0
  }
}

spec fn Rule.is_met_by(self, feature: Feature) -> Bool {
  feature.kind is not :shelter | :hazard
    and (@kind is none or @kind == feature.kind)
    and (if @below is some(below) { feature.importance < below })
    and every wanted in @required { feature.properties.has(wanted) }
}

fn Rule.matches(self, feature: Feature) -> Bool {
  claim result == @is_met_by(feature)

  if feature.kind.is_essential { return false }
  if @kind is some(kind) and feature.kind != kind { return false }
  if @below is some(below) and feature.importance >= below { return false }
  @required.all(property => feature.properties.has(property))
}

pub fn Rule.names(self, key: Str) -> Bool {
  claim result == (@properties.has(key) or @properties.has("*"))

  @properties.any(name => name == key or name == "*")
}

// The positions of the rules that match the feature, in order.
pub fn matching(rules: [Rule], feature: Feature) -> List<Size> {
  claim result.is_sorted()
  claim every at in result { at < rules.size and rules[at].is_met_by(feature) }
  claim every at, rule in rules {
    if rule.is_met_by(feature) { result.has(at) }
  }

  var found = List<Size>()
  for at, rule in rules {
    if rule.matches(feature) { found.push(at) }
  }

  found
}

type Names = List<Text> where it.size >= 1, "needs at least 1 name"

data Record {
  from: Zoom,
  kind: Kind?,
  below: Int?,
  required: Object = Map(),
  properties: Names?,
  unknown: UnknownFields,
}

Record is Json {
  null_is_none = false  // Not even an optional field may be null.
  required as "where"
}

// Unlike a feature's decoder, this one is strict, and refuses a null. If that passed for a missing
// field, the rule would hold back more than was meant.
fn decode(line: Line) -> Record {
  json.decode_strict<Record>(line.text, ignores_unknown_names: true) catch e {
    fail line.bad("{e}")
  }
}

fn parse_rule(line: Line) -> Rule {
  record = decode(line)
  line.refuse_unknown(record.unknown)
  if record.kind is some(kind) and kind.is_essential {
    fail line.bad("no rule can match a {kind.name}, which is at every zoom")
  }

  Rule {
    line: line.number,
    from: record.from,
    kind: record.kind,
    below: record.below,
    required: line.properties_of(record.required, `"where":`),
    properties: if record.properties is some(names) { names } else { [] },
  }
}

pub fn parse(source: [u8]) -> List<Rule> { json_lines.lines_of(:rules, source).map(parse_rule) }
