// What the commands say about a map.
import json
import ./address { Address }
import ./drawing
import ./features { Label, Value }
import ./index { Entry, Index }
import ./omissions { Omissions }
import ./tile { Tile }

fn tile_count(entry: Entry) -> Int { entry.run.last_column - entry.run.first_column + 1 }

// ZOOM/X/Y, with a range such as 3..7 for X if the entry has several tiles.
fn place(entry: Entry) -> Text {
  last = if tile_count(entry) > 1 { "..{entry.run.last_column}" } else { "" }
  "{entry.zoom}/{entry.run.first_column}{last}/{entry.run.row}"
}

pub fn totals(contents: Index) -> Text {
  tiles = contents.entries.sum(tile_count).with_noun("tile", "tiles")
  distinct = contents.stored.size.with_commas()
  "{tiles} at zooms 0 to {contents.settings.max_zoom}, stored as {distinct} distinct"
}

// This spells out the tile's name itself, so that a slip in `place` can't pass for right.
spec fn warning_for(entry: Entry, size: Int, limit: Int) -> [u8] {
  (first, last) = (entry.run.first_column, entry.run.last_column)
  range = if first < last { "..{last}".bytes } else { "".bytes }
  "tile {entry.zoom}/{first}".bytes
    + range
    + "/{entry.run.row}".bytes
    + " is over the limit of {limit} bytes: its shelters and hazards take {size}".bytes
}

pub fn oversized(contents: Index) -> List<Text> {
  // Each entry that's over the limit has a warning with its own place and size, and no other does.
  spec over = contents.entries.filter(entry => {
    contents.stored[entry.stored].size > contents.settings.limit
  })

  claim result.size == over.size
  claim every at, entry in over {
    result[at] == warning_for(entry, contents.stored[entry.stored].size, contents.settings.limit)
  }

  contents.entries.filter(entry => contents.is_oversized(entry)).map(entry => {
    size = contents.stored[entry.stored].size
    "tile {place(entry)} is over the limit of {contents.settings.limit} bytes: "
      + "its shelters and hazards take {size}"
  })
}

fn storage(contents: Index, entry: Entry) -> Text {
  warning = if contents.is_oversized(entry) { ", over the limit" } else { "" }
  "{contents.stored[entry.stored].size} bytes, stored as #{entry.stored}{warning}"
}

pub fn listing(contents: Index) -> List<Text> {
  settings = contents.settings
  heading: List<Text> = [
    totals(contents),
    "tile size {settings.tile_size}, tolerance {settings.tolerance}, limit {settings.limit} bytes",
  ]
  heading + contents.entries.map(entry => "{place(entry)}: {storage(contents, entry)}")
}

fn as_json(value: Value) -> Text {
  match value {
    :text(text) => json.quote(text)
    :number(digits) => digits
    :flag(flag) => "{flag}"
  }
}

fn title(label: Label) -> Text {
  "{label.kind.name} {label.id}, importance {label.importance}"
}

pub fn inspection(contents: Index, wanted: Address, entry: Entry, found: Tile) -> List<Text> {
  var lines: List<Text> = [
    "{wanted}: {storage(contents, entry)}",
    "pool: [{found.pool.map(as_json).join(", ")}]",
  ]
  for feature in found.contents {
    lines.push(title(feature.label()))
    for property in feature.properties {
      lines.push("  {json.quote(property.key)}: {as_json(property.value)}")
    }

    for steps in drawing.describe(feature.shape) { lines.push("  {steps}") }
  }

  lines
}

// A line for each feature that's missing from each tile, or from just the one that's wanted.
pub fn left_out(contents: Index, omitted: Omissions, wanted: Address?) -> List<Text> {
  var lines = List<Text>()
  for at, entry in contents.entries {
    if wanted is some(only) and not entry.covers(only.zoom, only.cell) { continue }
    for label in omitted.dropped_from(at) {
      name: Text = if label.name.is_empty() { "" } else { ", {json.quote(label.name)}" }
      lines.push("{place(entry)}: {title(label)}{name}")
    }
  }

  lines
}
