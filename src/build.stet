// Turns features into a map: at each zoom it cuts them up, and then thins and stores each tile.
part promises

import ./archive { Packed, Writer }
import ./features { Feature }
import ./grid { Cell }
import ./grouping { Group, Placed, go_east, group_tiles, is_grouped, is_part, is_placed, is_rising }
import ./index { Entry, Settings, Zoom }
import ./pieces { Piece }
import ./schedule { Source }
import ./thinning { Thinned }

// Whether cutting up the sources puts this part in this tile.
spec fn is_cut(
  part: Feature,
  sources: [Source],
  settings: Settings,
  zoom: Zoom,
  cell: Cell,
) -> Bool {
  zoom <= settings.max_zoom and any source in sources {
    any piece in pieces_at(source, zoom, settings) { is_part(part, source, zoom, piece, cell) }
  }
}

// Whether this tile of a map shows the part, or lists it as left out.
spec fn is_accounted_for(
  part: Feature,
  entries: [Entry],
  tiles: [Thinned],
  zoom: Zoom,
  cell: Cell,
) -> Bool {
  any at, entry in entries {
    entry.covers(zoom, cell)
      and at < tiles.size
      and (tiles[at].kept.has(part) or tiles[at].dropped.has(part))
  }
}

// A feature that's held back has no pieces, so it adds no tile and isn't listed as left out.
fn pieces_at(source: Source, zoom: Zoom, settings: Settings) -> List<Piece> {
  require zoom <= settings.max_zoom

  if zoom < source.first_zoom { return [] }
  pieces.cut(source.feature, settings.max_zoom - zoom, settings.tolerance, settings.tile_size)
}

// A proof knows nothing of a call that doesn't return, so this records that a build made them all.
spec fn were_all_cut(sources: [Source], zoom: Zoom, settings: Settings) -> Bool {
  zoom <= settings.max_zoom
    and every source in sources { pieces_at(source, zoom, settings) returns _ }
}

spec fn is_filed(item: Placed, by_row: Map<Int, List<Placed>>, row: Int) -> Bool {
  by_row.get(row) is some(placed) and placed.has(item)
}

fn pieces_by_row(sources: [Source], zoom: Zoom, settings: Settings) -> Map<Int, List<Placed>> {
  require zoom <= settings.max_zoom
  claim were_all_cut(sources, zoom, settings)
  claim every item: Placed, row: Int {
    is_filed(item, result, row)
      == (item.piece.run.row == row
        and item.source < sources.size
        and pieces_at(sources[item.source], zoom, settings).has(item.piece))
  }

  var by_row = Map<Int, List<Placed>>()
  for source, feature in sources {
    spec earlier = by_row
    cut = pieces_at(feature, zoom, settings)
    for done, piece in cut {
      invariant every item: Placed, row: Int {
        is_filed(item, by_row, row)
          == (is_filed(item, earlier, row)
            or (item.piece.run.row == row
              and item.source == source
              and cut[..done].has(item.piece)))
      }

      by_row.get_or_insert(piece.run.row, []).push(Placed { source, piece })
    }
  }

  by_row
}

spec fn is_written(part: Feature, writer: Writer, zoom: Zoom, cell: Cell) -> Bool {
  is_accounted_for(part, writer.entries, writer.added, zoom, cell)
}

fn add_row(edit writer: Writer, zoom: Zoom, row: Int, take groups: List<Group>) {
  proved require go_east(groups, row)
  proved require every entry in writer.entries {
    entry.zoom < zoom or (entry.zoom == zoom and entry.run.row < row)
  }

  claim writer.settings == old writer.settings
  claim every entry in writer.entries {
    entry.zoom < zoom or (entry.zoom == zoom and entry.run.row <= row)
  }

  claim every part: Feature, level: Zoom, cell: Cell {
    is_written(part, writer, level, cell)
      == (is_written(part, old writer, level, cell)
        or (level == zoom and is_grouped(part, groups, cell)))
  }

  for done, group in take groups {
    // The groups that remain are east of all that's written, which keeps the index in order.
    invariant every entry in writer.entries {
      every later in done..old groups.size {
        entry.is_before(zoom, row, (old groups)[later].run.first_column)
      }
    }

    invariant every entry in writer.entries {
      entry.zoom < zoom or (entry.zoom == zoom and entry.run.row <= row)
    }

    invariant every part: Feature, level: Zoom, cell: Cell {
      is_written(part, writer, level, cell)
        == (is_written(part, old writer, level, cell)
          or (level == zoom and is_grouped(part, (old groups)[..done], cell)))
    }

    if group.contents.is_empty() { continue }
    writer.add(zoom, group.run, thinning.fit(group.contents, writer.settings.limit))
  }
}

fn add_zoom(edit writer: Writer, zoom: Zoom, sources: [Source]) {
  require zoom <= writer.settings.max_zoom
  proved require every entry in writer.entries { entry.zoom < zoom }
  claim writer.settings == old writer.settings
  claim were_all_cut(sources, zoom, writer.settings)
  claim every entry in writer.entries { entry.zoom <= zoom }
  claim every part: Feature, level: Zoom, cell: Cell {
    is_written(part, writer, level, cell)
      == (is_written(part, old writer, level, cell)
        or (level == zoom and is_cut(part, sources, writer.settings, zoom, cell)))
  }

  by_row = pieces_by_row(sources, zoom, writer.settings)
  prove every source, feature in sources {
    every piece in pieces_at(feature, zoom, writer.settings) {
      is_filed(Placed { source, piece }, by_row, piece.run.row)
    }
  }

  prove every part: Feature, cell: Cell {
    is_cut(part, sources, writer.settings, zoom, cell)
      == (by_row.get(cell.row) is some(placed) and is_placed(part, placed, sources, zoom, cell))
  }

  rows = by_row.keys().sorted()
  prove is_rising(rows)
  for done, row in rows {
    invariant writer.settings == old writer.settings
    invariant every entry in writer.entries {
      entry.zoom < zoom or (entry.zoom == zoom and done > 0 and entry.run.row <= rows[done - 1])
    }

    invariant every part: Feature, level: Zoom, cell: Cell {
      is_written(part, writer, level, cell)
        == (is_written(part, old writer, level, cell)
          or (level == zoom
            and rows[..done].has(cell.row)
            and is_cut(part, sources, writer.settings, zoom, cell)))
    }

    add_row(edit writer, zoom, row, group_tiles(row, by_row[row], sources, zoom))
  }
}

// Each piece is in every tile of its run, or is listed as left out of it. Nothing else is.
spec fn is_map_of(map: Packed, sources: [Source], settings: Settings) -> Bool {
  map.index.settings == settings
    and (every zoom in 0..=settings.max_zoom { were_all_cut(sources, zoom, settings) })
    and every part: Feature, zoom: Zoom, cell: Cell {
      is_accounted_for(part, map.index.entries, map.tiles, zoom, cell)
        == is_cut(part, sources, settings, zoom, cell)
    }
}

pub fn build_map(sources: [Source], settings: Settings) -> Packed {
  claim is_map_of(result, sources, settings)

  var writer = Writer.new(settings)
  for zoom in 0..settings.max_zoom + 1 {
    invariant every level in 0..zoom { were_all_cut(sources, level, settings) }
    invariant every part: Feature, level: Zoom, cell: Cell {
      is_written(part, writer, level, cell)
        == (level < zoom and is_cut(part, sources, settings, level, cell))
    }

    add_zoom(edit writer, zoom, sources)
  }

  writer.finish(sources)
}
