import ./samples { NearPairs, near_points, points }
import ./viewer { Spot }

fn tiles_of(rings: [Ring], size: TileSize) -> Map<Cell, List<Ring>> {
  var tiles = Map<Cell, List<Ring>>()
  cut(rings, [], size, (run, fill) => {
    for column in run.first_column..=run.last_column { tiles[Cell { column, row: run.row }] = fill }
  })

  tiles
}

test "a lake across an edge is closed along that edge in both tiles" {
  tiles = tiles_of([points([(6, 2), (14, 2), (6, 6)])], 10)
  expect tiles.size == 2
  expect tiles[Cell { column: 0, row: 0 }] == [points([(6, 2), (10, 2), (10, 4), (6, 6)])]
  expect tiles[Cell { column: 1, row: 0 }] == [points([(0, 2), (4, 2), (0, 4)])]
}

test "every covered tile has the same ring, and a tile that's only touched has none" {
  sea = points([(-10, -10), (20, -10), (20, 20), (-10, 20)])
  tiles = tiles_of([each(sea, sea.reversed())], 10)
  expect tiles.size == 9
  expect tiles.values().all(fill => fill == [whole_tile(10)])
}

test "open sea is the same where two of its rings meet" {
  halves: List<Ring> = [points([(0, 0), (30, 0), (30, 20)]), points([(0, 0), (30, 20), (0, 20)])]
  expect tiles_of(halves, 10).count((_, fill) => fill == [whole_tile(10)]) == 6
}

test "a tile inside an island or a bay has no sea" {
  sea = points([(0, 0), (30, 0), (30, 30), (0, 30)])
  island = points([(8, 8), (22, 8), (22, 22), (8, 22)])
  bay = points([(0, 0), (30, 0), (30, 8), (8, 8), (8, 22), (30, 22), (30, 30), (0, 30)])
  expect not tiles_of([sea, island], 10).has(Cell { column: 1, row: 1 })
  expect not tiles_of([bay], 10).has(Cell { column: 1, row: 1 })
}

test "a tile in which the rings cancel isn't visited" (rings: samples.CoarseRings) {
  for _, fill in tiles_of(samples.coarse_rings(rings), each(6, 7, 100)) {
    expect viewer.is_visible(geometry.Shape { rings: fill })
  }
}

test "however its rings come to cover a tile, it's written one way" (drawn: samples.CoarseRings) {
  size = each(6, 7, 18)
  rings = samples.coarse_rings(drawn)
  sea: Ring = points([(0, 0), (18, 0), (18, 18), (0, 18)])
  for _, fill in tiles_of(each(rings, rings + [sea], rings + [sea] + rings), size) {
    has_land = viewer.is_visible(geometry.Shape { rings: fill + [whole_tile(size)] })
    expect has_land or fill == [whole_tile(size)]
  }
}

test "the visits grow with an area's shore, and not with what it covers" (
  pairs: samples.CoarsePairs,
) {
  ring: Ring = pairs.map(((x, y)) => Point { x: 100 * x, y: 100 * y })
  shore_tiles = geometry.sides([ring]).list().sum(side => {
    ((side.to.x - side.from.x).abs() + (side.to.y - side.from.y).abs()) / 3 + 4
  })

  var visits = 0
  cut([ring], [], 3, (_, _) => visits += 1)
  expect visits <= 2 * shore_tiles
}

test "away from its shore, an area fills the same places after it's cut" (
  outer: NearPairs,
  inner: NearPairs,
) {
  size = each(2, 7)
  rings: List<Ring> = [near_points(outer), near_points(inner)]
  tiles = tiles_of(rings, size)
  for x in -21..=21 by 3 {
    for y in -21..=21 by 3 {
      point = Point { x, y }
      if viewer.is_near_side(rings, point, 1.0) { continue }
      cell = Cell { column: x.floor_div(size), row: y.floor_div(size) }
      is_filled_in_tile =
        tiles.get(cell) is some(fill) and viewer.fills(fill, Spot.beside(cell.local(point, size)))
      expect is_filled_in_tile == viewer.fills(rings, Spot.beside(point))
    }
  }
}
