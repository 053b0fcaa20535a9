// What the features' file and the rules' file have in common: each line holds one JSON object.
import format
import json
import ./features { Property, Value }

const byte_order_mark = "\u{feff}"

pub table File | line_name: Str {
  features     | "line"
  rules        | "rules line"
}

// The first line of a file is number 1.
pub data Line { file: File, number: Int, text: [u8] }
pub data BadLine { file: File, number: Int, reason: Text }

pub fn Line.bad(self, reason: Str) -> BadLine { BadLine { file: @file, number: @number, reason } }

pub fn split(source: [u8]) -> List<[u8]> {
  (source.strip_prefix(byte_order_mark) else source).lines()
}

// Blank lines are skipped, but they count in the numbering.
pub fn lines_of(file: File, source: [u8]) -> List<Line> {
  claim result.size == split(source).count(text => not text.trim().is_empty())

  texts = split(source)
  var lines = List<Line>()
  lines.reserve(texts.size)
  for at, text in texts {
    if not text.trim().is_empty() { lines.push(Line { file, number: at + 1, text }) }
  }

  lines
}

pub type Object = Map<Text, json.Tree>

// A record gathers the fields that it doesn't know, since the decoder's own complaint wouldn't name
// them.
pub type UnknownFields = format.Flat<Object>

pub fn Line.refuse_unknown(self, unknown: UnknownFields) {
  if unknown.value.keys().first() is some(name) {
    fail @bad("{json.quote(name)} isn't a known field")
  }
}

fn value_of(tree: json.Tree) -> Value? {
  match tree {
    :text(text) => :text(text)
    :number(number) => :number(number.source)
    :bool(flag) => :flag(flag)
    else => none
  }
}

// A complaint about one of the object's values begins with `subject`.
pub fn Line.properties_of(self, object: Object, subject: Str) -> List<Property> {
  var properties = List<Property>()
  for key, tree in object {
    value = value_of(tree)
      else fail @bad("{subject} {json.quote(key)} must be a string, a number, true or false")
    properties.push(Property { key, value })
  }

  properties
}
