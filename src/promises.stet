// What a traveler can count on in any map that's built. These join the claims of pieces.cut and
// build_map, and those on Packed tie a map's tiles to the bytes of its file. main takes the seams
// out before it makes the sources, so an area's rings and strokes are its true outline.
part of build

import ./geometry { Shape, Stroke }
import ./rules { Rule }
import ./strokes { Stretch }

// Whether this tile of the map holds the part.
spec fn shows(map: Packed, part: Feature, zoom: Zoom, cell: Cell) -> Bool {
  any at, entry in map.index.entries { entry.covers(zoom, cell) and map.tiles[at].kept.has(part) }
}

spec fn shows_or_lists(map: Packed, part: Feature, zoom: Zoom, cell: Cell) -> Bool {
  is_accounted_for(part, map.index.entries, map.tiles, zoom, cell)
}

// Each of a source's pieces is shown or listed in every tile of its run.
proof fn every_piece_is_in_its_tiles(
  map: Packed,
  sources: [Source],
  settings: Settings,
  source: Source,
  zoom: Zoom,
) {
  require sources.has(source), zoom <= settings.max_zoom
  require is_map_of(map, sources, settings)
  claim every piece in pieces_at(source, zoom, settings) {
    every cell: Cell {
      if piece.run.has(cell) {
        shows_or_lists(map, source.part(zoom, piece.shape), zoom, cell)
      }
    }
  }
}

// Whether the stretch's tile stores it as a line of the feature with this id, or would if it had
// room.
spec fn is_line_or_left_out(map: Packed, id: Int, zoom: Zoom, stretch: Stretch) -> Bool {
  any part: Feature {
    shows_or_lists(map, part, zoom, stretch.cell)
      and part.id == id
      and part.shape.strokes.has(stretch.points)
  }
}

// A line's stretches in the map are just those of one unbroken route. So it stops short only at a
// tile that lists it as left out.
pub proof fn a_line_has_no_gap(
  map: Packed,
  sources: [Source],
  settings: Settings,
  source: Source,
  line: Stroke,
  zoom: Zoom,
) {
  require sources.has(source), schedule.have_distinct_ids(sources)
  require source.first_zoom <= zoom <= settings.max_zoom
  require source.feature.shape == Shape { strokes: [line] }
  require is_map_of(map, sources, settings)

  spec tolerance = if source.feature.kind is :shelter | :hazard { 0 } else { settings.tolerance }
  claim any route: List<Stretch> {
    pieces.follows(route, line, settings.max_zoom - zoom, tolerance, settings.tile_size)
      and every stretch: Stretch {
        is_line_or_left_out(map, source.feature.id, zoom, stretch) == route.has(stretch)
      }
  }

  every_piece_is_in_its_tiles(map, sources, settings, source, zoom)
  cut = pieces_at(source, zoom, settings)
  prove every stretch: Stretch {
    is_line_or_left_out(map, source.feature.id, zoom, stretch) == pieces.is_drawn(stretch, cut)
  }
}

// Whether the stretch's tile has it as a line or as the edge of a fill, or would if it had room.
spec fn is_visible_or_left_out(map: Packed, source: Source, zoom: Zoom, stretch: Stretch) -> Bool {
  any shape: Shape {
    shows_or_lists(map, source.part(zoom, shape), zoom, stretch.cell)
      and pieces.traces(shape, stretch.points)
  }
}

// A road, a trail or a river keeps its whole line or, if it's an area, its whole outline, however
// narrow it gets. It stops short only at a tile that lists it as left out.
pub proof fn no_road_trail_or_river_has_a_gap(
  map: Packed,
  sources: [Source],
  settings: Settings,
  source: Source,
  line: Stroke,
  zoom: Zoom,
) {
  require sources.has(source), source.feature.kind is :road | :trail | :river
  require source.first_zoom <= zoom <= settings.max_zoom
  require pieces.is_course_of(line, source.feature.shape)
  require is_map_of(map, sources, settings)

  spec halvings = settings.max_zoom - zoom
  claim any route: List<Stretch> {
    pieces.follows(route, line, halvings, settings.tolerance, settings.tile_size)
      and every stretch in route { is_visible_or_left_out(map, source, zoom, stretch) }
  }

  every_piece_is_in_its_tiles(map, sources, settings, source, zoom)
  cut = pieces_at(source, zoom, settings)
  prove every stretch: Stretch {
    if pieces.is_traced(stretch, cut) { is_visible_or_left_out(map, source, zoom, stretch) }
  }
}

// Whether the stretch's tile really has it, as a line or as the edge of a fill, with no property
// held back.
spec fn is_visible_with_all_properties(
  map: Packed,
  source: Feature,
  zoom: Zoom,
  stretch: Stretch,
) -> Bool {
  any shape: Shape {
    shows(map, Feature { ..source, shape }, zoom, stretch.cell)
      and pieces.traces(shape, stretch.points)
  }
}

// Whatever the rules, the limit and the tolerance, a shelter's or a hazard's point, line or outline
// shows from end to end at every zoom, with all of its properties.
pub proof fn no_warning_is_lost(
  map: Packed,
  sources: [Source],
  settings: Settings,
  source: Source,
  line: Stroke,
  zoom: Zoom,
) {
  require sources.has(source), source.feature.kind is :shelter | :hazard, zoom <= settings.max_zoom
  require pieces.is_course_of(line, source.feature.shape)
  require is_map_of(map, sources, settings)
  claim any route: List<Stretch> {
    pieces.follows(route, line, settings.max_zoom - zoom, 0, settings.tile_size)
      and every stretch in route {
        is_visible_with_all_properties(map, source.feature, zoom, stretch)
      }
  }

  every_piece_is_in_its_tiles(map, sources, settings, source, zoom)
  cut = pieces_at(source, zoom, settings)
  prove every stretch: Stretch {
    if pieces.is_traced(stretch, cut) {
      is_visible_with_all_properties(map, source.feature, zoom, stretch)
    }
  }
}

// From its first zoom on, every feature is in some tile or is listed as left out of one.
pub proof fn nothing_vanishes(
  map: Packed,
  sources: [Source],
  settings: Settings,
  source: Source,
  zoom: Zoom,
) {
  require sources.has(source), source.feature.shape != Shape {}
  require source.first_zoom <= zoom <= settings.max_zoom
  require is_map_of(map, sources, settings)
  claim any shape: Shape, cell: Cell { shows_or_lists(map, source.part(zoom, shape), zoom, cell) }

  piece = pieces_at(source, zoom, settings)[0]
  cell = Cell { column: piece.run.first_column, row: piece.run.row }
  prove shows_or_lists(map, source.part(zoom, piece.shape), zoom, cell)
}

// Whether cutting the feature up for this zoom gives it a piece in this tile.
spec fn reaches(feature: Feature, settings: Settings, zoom: Zoom, cell: Cell) -> Bool {
  if zoom > settings.max_zoom { return false }
  cut = pieces.cut(feature, settings.max_zoom - zoom, settings.tolerance, settings.tile_size)
  any piece in cut { piece.run.has(cell) }
}

// Before its first zoom, no tile shows a feature or lists it as left out. From then on, each tile
// that it reaches does one or the other.
pub proof fn a_feature_is_held_back_until_its_first_zoom(
  map: Packed,
  sources: [Source],
  settings: Settings,
  source: Source,
  zoom: Zoom,
  cell: Cell,
) {
  require sources.has(source), schedule.have_distinct_ids(sources), zoom <= settings.max_zoom
  require is_map_of(map, sources, settings)

  spec is_there = any part: Feature {
    part.id == source.feature.id and shows_or_lists(map, part, zoom, cell)
  }

  claim if zoom < source.first_zoom { not is_there }
  claim if zoom >= source.first_zoom { is_there == reaches(source.feature, settings, zoom, cell) }

  every_piece_is_in_its_tiles(map, sources, settings, source, zoom)
}

// Whatever the rules, a tile of the deepest zoom is thinned from the same parts: those of every
// feature, with all of its properties.
pub proof fn no_rule_touches_the_deepest_zoom(
  map: Packed,
  sources: [Source],
  settings: Settings,
  all_features: [Feature],
  all_rules: [Rule],
  part: Feature,
  cell: Cell,
) {
  require schedule.is_schedule_of(sources, all_features, all_rules, settings.max_zoom)
  require is_map_of(map, sources, settings)
  claim shows_or_lists(map, part, settings.max_zoom, cell) == any feature in all_features {
    any piece in pieces.cut(feature, 0, settings.tolerance, settings.tile_size) {
      piece.run.has(cell) and part == Feature { ..feature, shape: piece.shape }
    }
  }

  prove every at, feature in all_features {
    pieces_at(sources[at], settings.max_zoom, settings)
      == pieces.cut(feature, 0, settings.tolerance, settings.tile_size)
  }

  prove every at, feature in all_features {
    every shape: Shape {
      sources[at].part(settings.max_zoom, shape) == Feature { ..feature, shape }
    }
  }
}
