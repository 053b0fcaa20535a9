// These check the rules on whole maps, as they read back from the file.
import io
import system { FakeDisk }
import ./features { Kind, Label, Property, Value }
import ./geometry { Point, Shape }
import ./grid { Cell }
import ./rules { Rule }
import ./samples { Near, Patchwork, near_points }
import ./schedule { Schedule }
import ./seams
import ./sketch
import ./thinning { SizeLimit }
import ./tile
import ./viewer

with Fs, Disk, FileInfo, FileControl = FakeDisk.new()

const size = 7
const max_zoom = 2
const no_limit = Int.max_value()

type FewPairs = List<(Near, Near)> where 1 <= it.size <= 6
type Importance = Int where 0 <= it <= 3
type FewRings = List<FewPairs> where 1 <= it.size <= 3

type Figure =
  | line(FewPairs)
  | area(FewRings)    // The rings may cross, nest or lie apart.
  | island(FewPairs)  // A hole in an area that covers the whole scene.
  | moat(FewPairs)    // Two rings a unit apart, which zooming out may round to the same.

data Drawn { kind: Kind, importance: Importance, figure: Figure }
type Scene = List<Drawn> where it.size <= 8

const whole_scene = samples.points([(-23, -23), (23, -23), (23, 23), (-23, 23)])

fn Figure.shape(self) -> Shape {
  match self {
    :line(pairs) => Shape { strokes: [near_points(pairs)] }
    :area(rings) => Shape { rings: rings.map(pairs => near_points(pairs)) }
    :island(pairs) => Shape { rings: [whole_scene, near_points(pairs)] }
    :moat(pairs) => Shape { rings: [near_points(pairs), viewer.moved(near_points(pairs), 1, 0)] }
  }
}

fn features_of(scene: Scene) -> List<Feature> {
  List.filled_by(scene.size, id => Feature {
    id,
    kind: scene[id].kind,
    importance: scene[id].importance,
    properties: List.filled(id % 2, Property { key: "name", value: :text("{id}") }),
    shape: scene[id].figure.shape(),
  })
}

fn map_bytes(sources: [Feature], settings: Settings, all_rules: [Rule] = []) -> List<u8> {
  plan = Schedule.of(seams.remove_all(sources), all_rules, settings.max_zoom)
  build_map(plan.sources, settings).bytes
}

data Found { contents: List<Feature>, dropped: List<Label>, stored: Size, is_oversized: Bool }

fn read_back(
  sources: [Feature],
  limit: SizeLimit,
  all_rules: [Rule] = [],
) -> Map<(Int, Cell), Found> {
  settings = Settings { max_zoom, tile_size: size, tolerance: 1, limit }
  io.save("map", map_bytes(sources, settings, all_rules))
  map = archive.open("map")
  omitted = map.read_omissions()
  var tiles = Map<(Int, Cell), Found>()
  for at, entry in map.index.entries {
    for column in entry.run.first_column..=entry.run.last_column {
      place = (Int(entry.zoom), Cell { column, row: entry.run.row })
      expect not tiles.has(place)
      tiles[place] = Found {
        contents: map.read_tile(entry).contents,
        dropped: omitted.dropped_from(at),
        stored: entry.stored,
        is_oversized: map.index.is_oversized(entry),
      }
    }
  }

  tiles
}

fn at_zoom(point: Point, zoom: Int) -> (Int, Int) {
  scale = 1 << (max_zoom - zoom)
  (point.x.floor_div(scale), point.y.floor_div(scale))
}

fn path_at_zoom(path: [Point], zoom: Int) -> List<Point> {
  path.map(point => Point { x: at_zoom(point, zoom).0, y: at_zoom(point, zoom).1 })
}

fn shape_at_zoom(shape: Shape, zoom: Int) -> Shape {
  Shape {
    rings: shape.rings.map(ring => path_at_zoom(ring, zoom)),
    strokes: shape.strokes.map(stroke => path_at_zoom(stroke, zoom)),
  }
}

// All that the tiles of one zoom draw of a feature.
fn drawn_at_zoom(tiles: Map<(Int, Cell), Found>, id: Int, zoom: Int) -> Shape {
  var whole = Shape {}
  for (tile_zoom, cell), found in tiles {
    for part in found.contents {
      if tile_zoom != zoom or part.id != id { continue }
      viewer.add_tile(edit whole, part.shape, cell.column, cell.row, size)
    }
  }

  whole
}

// Rounding a crossing moves it less than a unit, and simplifying may add the tolerance to that.
fn margin_for(kind: Kind) -> F64 {
  if kind is :shelter | :hazard { 1.0 } else { 2.0 }
}

fn check_drawn(tiles: Map<(Int, Cell), Found>, source: Feature) {
  margin = margin_for(source.kind)
  for zoom in 0..=max_zoom {
    (wanted, drawn) = (shape_at_zoom(source.shape, zoom), drawn_at_zoom(tiles, source.id, zoom))
    expect viewer.wrongly_filled(wanted, drawn, 28 >> (max_zoom - zoom), margin) == []
    expect viewer.stray(wanted, drawn, margin) == []
    expect viewer.is_visible(drawn)

    // Only other kinds of area may lose a part that's too thin to fill.
    if source.kind is :shelter | :hazard | :road | :trail | :river
        or source.shape.rings.is_empty() {
      expect viewer.missing(wanted, drawn, margin) == []
    }
  }
}

test "at every zoom, each feature fills and draws what was put in" (scene: Scene) {
  sources = features_of(scene)
  tiles = read_back(sources, no_limit)
  for source in sources { check_drawn(tiles, source) }
  for _, found in tiles {
    for part in found.contents {
      expect part == Feature { ..sources[part.id], shape: part.shape }
    }
  }
}

test "however an area is split into rings, its map is as for one ring" (
  kind: Kind,
  patchwork: Patchwork,
) {
  settings = Settings { max_zoom, tile_size: size, tolerance: each(0, 1, 5), limit: no_limit }
  split = Patchwork { ..patchwork, gaps: [] }.rings()
  whole = patchwork.ring([(0, 0), (4, 0), (4, 4), (0, 4)])
  expect map_bytes([samples.area(kind, split)], settings)
    == map_bytes([samples.area(kind, [whole])], settings)
}

fn check_outline(kind: Kind, rings: [geometry.Ring]) {
  tiles = read_back([samples.area(kind, rings)], no_limit)
  for zoom in 0..=max_zoom {
    // Rounding down to a zoom's grid moves a corner by less than a unit each way.
    margin = margin_for(kind) + if zoom == max_zoom { 0.0 } else { 1.42 }
    (area, drawn) = (viewer.Area.of(rings, 1 << (max_zoom - zoom)), drawn_at_zoom(tiles, 0, zoom))
    expect area.blemishes(drawn, margin) == []
    if kind is :shelter | :hazard | :road | :trail | :river {
      // A thin hole along a tile's edge counts as the edge of that tile's fill.
      expect area.lost_outline(drawn, margin).all(spot => {
        viewer.fills(drawn.rings, spot) and spot.is_near_edge(size, margin)
      })
    }
  }
}

// The extra ring crosses the seams, so that parts of those have blank ground on both sides.
test "at every zoom, an area shows its true outline and nothing of its seams" (
  kind: Kind,
  patchwork: Patchwork,
  extra: FewPairs?,
) {
  var rings = patchwork.rings()
  if extra is some(pairs) { rings.push(near_points(pairs)) }
  check_outline(kind, rings)
}

test "a sliver of a hole may lie along a tile's edge" {
  road = samples.points([(-9, -9), (3, -9), (3, 7), (-9, 7)])
  check_outline(:road, [road, samples.points([(0, 0), (0, 1), (1, -15)])])
}

test "a road has no loose ends but its own two" (pairs: FewPairs) {
  road = near_points(pairs)
  tiles = read_back([samples.feature(:road, Shape { strokes: [road] })], no_limit)
  var ends = Map<(Int, (Int, Int)), Int>()
  for zoom in 0..=max_zoom {
    for point in [road[0], road[road.size - 1]] { ends.increment((zoom, at_zoom(point, zoom))) }
  }

  for (zoom, cell), found in tiles {
    for stroke in found.contents[0].shape.strokes {
      for point in [stroke[0], stroke[stroke.size - 1]] {
        ends.increment((zoom, (cell.column * size + point.x, cell.row * size + point.y)))
      }
    }
  }

  expect ends.values().all(count => count % 2 == 0)
}

test "at the tightest limit, shelters and hazards are in place at every zoom" (scene: Scene) {
  tiles = read_back(features_of(scene), 2)
  for id, drawn in scene {
    if drawn.kind is not :shelter | :hazard { continue }
    shape = drawn.figure.shape()
    for zoom in 0..=max_zoom {
      for point in shape.rings.flat_map(ring => ring) + shape.strokes.flat_map(line => line) {
        (x, y) = at_zoom(point, zoom)
        expect tiles.any(((tile_zoom, cell), found) => {
          tile_zoom == zoom
            and 0 <= x - cell.column * size <= size
            and 0 <= y - cell.row * size <= size
            and found.contents.any(feature => feature.id == id)
        })
      }
    }
  }
}

test "at the tightest limit, every part of a shelter or a hazard is drawn" (
  crowd: Scene,
  figure: Figure,
) {
  warning = Feature { id: 8, kind: each(:shelter, :hazard), importance: -1, shape: figure.shape() }
  check_drawn(read_back(features_of(crowd) + [warning], 2), warning)
}

test "a small hazard whose rings cancel when zoomed out is still drawn" {
  hazard = samples.feature(:hazard, Figure.moat([(0, 2), (0, 0), (-2, 0)]).shape())
  check_drawn(read_back([hazard], 2), hazard)
}

test "a tile fits or is flagged, and lists just what it lacks" (scene: Scene) {
  limit = each(20, 60)
  whole = read_back(features_of(scene), no_limit)
  thinned = read_back(features_of(scene), limit)
  expect thinned.keys() == whole.keys()
  for place, found in thinned {
    expect found.is_oversized == (tile.encode(found.contents).size > limit)
    lacking = whole[place].contents.filter(feature => not found.contents.has(feature))
    expect found.dropped == lacking.map(feature => feature.label())
  }
}

test "each feature is at every zoom, in the tiles that it would be in alone" (scene: Scene) {
  sources = features_of(scene)
  together = read_back(sources, no_limit)
  for source in sources {
    alone = read_back([source], no_limit)
    expect Set.of(alone.keys().map(place => place.0)).size == max_zoom + 1
    expect alone.all((place, found) => together[place].contents.has(found.contents[0]))
    expect together.count((_, found) => found.contents.any(part => part.id == source.id))
      == alone.size
  }
}

test "tiles with the same contents share their bytes" (scene: Scene) {
  var stored_as = Map<List<u8>, Size>()
  for _, found in read_back(features_of(scene), 40) {
    expect stored_as.get_or_insert(tile.encode(found.contents), found.stored) == found.stored
  }
}

test "the order of the input doesn't change the file" (scene: Scene) {
  settings = Settings { max_zoom, tile_size: size, tolerance: 1, limit: 40 }
  sources = features_of(scene)
  expect map_bytes(sources, settings) == map_bytes(sources.reversed(), settings)
}

test "a hazard as large as the grid is built and sketched at every zoom" {
  far = geometry.max_coordinate
  ring = samples.points([(-far, -far), (far, far), (far, -far), (1 - far, far), (-far, far - 1)])
  hazard = samples.area(:hazard, [ring])
  lake = Feature { ..hazard, id: Int.max_value(), kind: :lake }
  tile_size = each(far, far / 3)
  settings = Settings { max_zoom: 30, tile_size, tolerance: each(0, far), limit: no_limit }
  io.save("map", map_bytes([hazard, lake], settings))
  map = archive.open("map")
  var shown_at = Set<Int>()
  for entry in map.index.entries {
    lines = sketch.draw(map.read_tile(entry).contents, tile_size, 10)
    if lines[..lines.size - 1].any(line => line.contains("!")) { shown_at.add(entry.zoom) }
  }

  expect shown_at.size == 31
}

// With so few keys, values and kinds, rules often match, and overlap.
table Key | text: Str {
  called  | "name"
  fee     | "fee"
  star    | "*"
}

const values: List<Value> = [:text("4.5"), :number("4.5"), :number("4.50")]

type Tag = (Key, Choice)
type Choice = Int where 0 <= it <= 2
type FewTags = List<Tag> where it.size <= 3
type FewKeys = List<Key> where it.size <= 2
type From = Int where 0 <= it <= max_zoom + 1

data Wish { from: From, kind: Choice?, below: Importance?, tag: Tag?, keys: FewKeys }
type Wishes = List<Wish> where it.size <= 5
type TaggedScene = List<(Drawn, FewTags)> where it.size <= 6

fn property_of(tag: Tag) -> Property { Property { key: tag.0.text, value: values[tag.1] } }

fn tagged_features(scene: TaggedScene) -> List<Feature> {
  var sources = features_of(scene.map(tagged => tagged.0))
  for edit source in sources {
    source.properties = Map.of_pairs(scene[source.id].1).map((key, at) => property_of((key, at)))
  }

  sources
}

// A rule's kind is taken from the scene, and may even be one that a rules file can't name.
fn rules_of(wishes: Wishes, sources: [Feature]) -> List<Rule> {
  wishes.map(wish => Rule {
    line: 1,
    from: wish.from,
    kind: if wish.kind is some(at) { sources.get(at)?.kind } else { none },
    below: wish.below,
    required: if wish.tag is some(tag) { [property_of(tag)] } else { [] },
    properties: wish.keys.map(key => "{key.text}"),
  })
}

// A plain model of the rules. With no key, it's about the feature itself.
fn is_held_back(feature: Feature, key: Str?, all_rules: [Rule], zoom: Int) -> Bool {
  if zoom == max_zoom or feature.kind is :shelter | :hazard { return false }
  for rule in all_rules {
    is_about_it = match key {
      some(name) => rule.properties.has(name) or rule.properties.has("*")
      none => rule.properties == []
    }

    if not is_about_it { continue }
    if rule.kind is some(kind) and kind != feature.kind { continue }
    if rule.below is some(below) and not (feature.importance < below) { continue }
    if rule.required.any(wanted => not feature.properties.has(wanted)) { continue }
    return zoom < rule.from
  }

  false
}

test "a tile is as with no rules, less what's held back, and then thinned" (
  scene: TaggedScene,
  wishes: Wishes,
) {
  limit = each(30, 60, no_limit)
  sources = tagged_features(scene)
  all_rules = rules_of(wishes, sources)
  var ruled = read_back(sources, limit, all_rules)
  for (zoom, cell), whole in read_back(sources, no_limit) {
    due = whole.contents.filter(part => not is_held_back(part, none, all_rules, zoom)).map(part => {
      properties = part.properties.filter(one => not is_held_back(part, one.key, all_rules, zoom))
      Feature { ..part, properties }
    })

    if due.is_empty() { continue }
    wanted = thinning.fit(due, limit)
    found = ruled.swap_remove((zoom, cell))
    expect found?.contents == wanted.kept
    expect found?.dropped == wanted.dropped.map(part => sources[part.id].label())
  }

  expect ruled.keys() == []
}

test "no rule changes the deepest zoom, a shelter or a hazard" (
  scene: TaggedScene,
  wishes: Wishes,
) {
  sources = tagged_features(scene)
  (plain, ruled) = (read_back(sources, 40), read_back(sources, 40, rules_of(wishes, sources)))
  expect ruled.all((place, _) => plain.has(place))
  for place, found in plain {
    if place.0 == max_zoom {
      expect Found { ..ruled[place], stored: found.stored } == found
    }

    for part in found.contents {
      if part.kind is :shelter | :hazard { expect ruled[place].contents.has(part) }
    }
  }
}
