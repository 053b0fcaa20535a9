// What the commands say about a map.
import ./index { Entry, Index }

fn tile_count(entry: Entry) -> Int { entry.run.last_column - entry.run.first_column + 1 }

// ZOOM/X/Y, with a range such as 3..7 for X if the entry has several tiles.
fn place(entry: Entry) -> Text {
  last = if tile_count(entry) > 1 { "..{entry.run.last_column}" } else { "" }
  "{entry.zoom}/{entry.run.first_column}{last}/{entry.run.row}"
}

pub fn totals(contents: Index) -> Text {
  tiles = contents.entries.sum(tile_count).with_noun("tile", "tiles")
  "{tiles} at zooms 0 to {contents.settings.max_zoom}, stored as {contents.stored.size} distinct"
}

// A warning for each entry that's over the size limit.
pub fn oversized(contents: Index) -> List<Text> {
  claim result.size == contents.entries.count(entry => {
    contents.stored[entry.stored].size > contents.settings.limit
  })

  contents.entries.filter(entry => contents.is_oversized(entry)).map(entry => {
    size = contents.stored[entry.stored].size
    "tile {place(entry)} is over the limit of {contents.settings.limit} bytes: "
      + "its shelters and hazards take {size}"
  })
}

pub fn listing(contents: Index) -> List<Text> {
  settings = contents.settings
  var lines: List<Text> = [
    totals(contents),
    "tile size {settings.tile_size}, tolerance {settings.tolerance}, limit {settings.limit} bytes",
  ]
  for entry in contents.entries {
    size = contents.stored[entry.stored].size
    warning = if contents.is_oversized(entry) { ", over the limit" } else { "" }
    lines.push("{place(entry)}: {size} bytes, stored as #{entry.stored}{warning}")
  }

  lines
}
