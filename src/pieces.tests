import ./features { Kind }
import ./samples { NearPairs, area, feature, near_points, points }
import ./seams
import ./viewer

test "open sea is one piece for each row" {
  sea = area(:sea, [points([(0, 0), (1000, 0), (1000, 20), (0, 20)])])
  expect cut(sea, 0, 1, 10).map(piece => piece.run) == [
    Run { row: 0, first_column: 0, last_column: 99 },
    Run { row: 1, first_column: 0, last_column: 99 },
  ]
}

test "an ocean of 400 million tiles doesn't take a step for each" {
  ocean = area(:sea, [points([(0, 0), (200_000, 0), (200_000, 200_000), (0, 200_000)])])
  expect cut(ocean, 0, 1, 10).map(piece => piece.run)
    == List.filled_by(20_000, row => Run { row, first_column: 0, last_column: 19_999 })
}

test "an area that's too small for the zoom becomes a dot" {
  pond = area(each(:lake, :hazard), [points([(65, 33), (70, 33), (70, 38)])])
  expect cut(pond, 4, 1, 10).map(piece => piece.shape) == [Shape { strokes: [points([(4, 2)])] }]
}

test "a hazard that can be filled doesn't store its outline twice" {
  ring = points([(1, 1), (8, 1), (8, 8)])
  expect cut(area(:hazard, [ring]), 0, 1, 10).map(piece => piece.shape) == [Shape { rings: [ring] }]
}

test "a hazard's thin arm still shows in the next tile" {
  hazard =
    area(:hazard, [points([(4, 4), (20, 4), (20, 12), (60, 13), (20, 14), (20, 24), (4, 24)])])
  pieces = cut(hazard, 2, 50, 10)
  expect pieces.size == 2
  expect pieces[0].shape.strokes.any(stroke => stroke.has(geometry.Point { x: 10, y: 3 }))
  expect pieces[1] == Piece {
    run: Run.of(Cell { column: 1, row: 0 }),
    shape: Shape { strokes: [points([(0, 3), (5, 3), (0, 3)])] },
  }
}

test "a speck of a hole in a wide hazard is drawn in its own tile alone" {
  flood = points([(0, 0), (90, 0), (90, 30), (0, 30)])
  hazard = area(:hazard, [flood, points([(45, 15)])])
  middle = cut(hazard, 0, 0, 10).filter(piece => piece.run.row == 1 and piece.run.first_column < 9)
  expect middle.map(
    piece => (piece.run.first_column, piece.run.last_column, piece.shape.strokes.size)
  ) == [(0, 3, 0), (4, 4, 1), (5, 8, 0)]
}

fn drawn_by(kind: Kind, shape: Shape, halvings: Halvings, size: TileSize) -> Shape {
  var whole = Shape {}
  for piece in cut(feature(kind, shape), halvings, 1, size) {
    for column in piece.run.first_column..=piece.run.last_column {
      viewer.add_tile(edit whole, piece.shape, column, piece.run.row, size)
    }
  }

  whole
}

test "a hazard's thin arm shows, even if it ends at a corner of the filled part" {
  // The arm closes the mouth of a U, from 3,1 to 8,1.
  ring = points([(1, 1), (8, 1), (3, 1), (3, 6), (8, 6), (8, 1), (9, 1), (9, 8), (1, 8)])
  shape = Shape { rings: [ring] }
  expect viewer.missing(shape, drawn_by(each(:hazard, :shelter), shape, 0, 10), 0.001) == []
}

test "a road that's an area isn't cut off where it's too narrow to fill" {
  // Two squares, and a lane between them that's half a unit wide at this zoom.
  north = points([(0, 0), (12, 0), (12, 6), (60, 6), (60, 0), (72, 0)])
  south = points([(72, 12), (60, 12), (60, 7), (12, 7), (12, 12), (0, 12)])
  pieces = cut(area(each(:road, :trail), [north + south]), 1, 1, 10)
  expect pieces.first_where(piece => piece.run.has(Cell { column: 1, row: 0 }))?.shape
    == Shape { strokes: [points([(0, 3), (10, 3)]), points([(10, 3), (0, 3)])] }
}

test "a river's area is cut just as a road's is" (pairs: NearPairs) {
  (ring, halvings, tolerance) = (near_points(pairs), each(0, 2), each(0, 3))
  expect cut(area(:river, [ring]), halvings, tolerance, 4)
    == cut(area(:road, [ring]), halvings, tolerance, 4)
}

test "a moat whose two banks round to the same ring becomes a line" {
  outer = points([(2, 2), (15, 2), (15, 15), (2, 15)])
  inner = points([(3, 3), (14, 3), (14, 14), (3, 14)])
  bank = points([(1, 1), (7, 1), (7, 7), (1, 7), (1, 1)])
  expect drawn_by(each(:hazard, :lake), Shape { rings: [outer, inner] }, 1, 10)
    == Shape { strokes: [bank, bank] }
}

test "all of a hazard's, a road's or a river's outline shows, however its sides overlap" (
  rings: samples.CoarseRings,
) {
  shape = Shape { rings: samples.coarse_rings(rings) }
  drawn = drawn_by(each(:hazard, :road, :river), shape, 0, each(6, 7, 12, 100))
  expect viewer.missing(shape, drawn, 1.0) == []
  expect viewer.stray(shape, drawn, 1.0) == []
  expect viewer.wrongly_filled(shape, drawn, 19, 1.0) == []
}

test "a hazard is in a tile at each of its corners, at any zoom and tolerance" (pairs: NearPairs) {
  halvings = each(0, 1, 3, 30)
  corners = near_points(pairs)
  pieces = cut(area(:hazard, [corners]), halvings, 100, 4)
  for corner in corners {
    (x, y) = (corner.x.floor_div(1 << halvings), corner.y.floor_div(1 << halvings))
    expect pieces.any(piece => {
      piece.run.first_column * 4 <= x <= piece.run.last_column * 4 + 4
        and piece.run.row * 4 <= y <= piece.run.row * 4 + 4
    })
  }
}

test "any area is in some tile, and in no tile twice" (kind: Kind, pairs: NearPairs) {
  var seen = Set<Cell>()
  for piece in cut(area(kind, [near_points(pairs)]), each(0, 2), each(0, 3), 4) {
    for column in piece.run.first_column..=piece.run.last_column {
      cell = Cell { column, row: piece.run.row }
      expect not seen.has(cell)
      seen.add(cell)
    }
  }

  expect not seen.is_empty()
}

// At a sixteenth of its size, the lake is a few units wide, and so are its islands.
data Loch {
  width: Width,
  taper: Taper,
  islands: Islands,
  position: samples.Coarse,
  is_upright: Bool,
}

data Island { north: Inset, south: Inset, is_reversed: Bool }
type Width = Int where 42 <= it <= 64
type Taper = Int where 16 <= it <= 26
type Inset = Int where 0 <= it <= 12  // With 0, the island touches the shore.
type Islands = List<Island> where 1 <= it.size <= 3

fn Loch.ring(self, pairs: [(Int, Int)]) -> Ring {
  pairs.map(((x, y)) => {
    if @is_upright { geometry.Point { x: y, y: x } } else { geometry.Point { x, y } }
  })
}

fn Loch.bank(self) -> Ring {
  @ring([(0, @taper), (160, 0), (640, 0), (800, @taper), (640, @width), (160, @width)])
}

fn Loch.holes(self) -> List<Ring> {
  List.filled_by(@islands.size, at => {
    (island, x) = (@islands[at], 250 + 130 * at)
    ring = @ring([(x, island.north), (x + 30, 20), (x, @width - island.south), (x - 30, 20)])
    if island.is_reversed { ring.reversed() } else { ring }
  })
}

fn is_any_filled(pieces: [Piece]) -> Bool { pieces.any(piece => not piece.shape.rings.is_empty()) }

test "an area's holes are never all that it fills" (loch: Loch) {
  plain = area(each(:lake, :forest, :sea, :sight), [loch.bank()])
  (tolerance, size) = (each(1, 2), each(16, 100))
  var rings = loch.holes()
  rings.insert(loch.position % (rings.size + 1), loch.bank())
  pieces = cut(area(plain.kind, rings), 4, tolerance, size)
  without_holes = cut(plain, 4, tolerance, size)
  expect is_any_filled(pieces) == is_any_filled(without_holes)

  would_fill = loch.holes().any(hole => is_any_filled(cut(area(:lake, [hole]), 4, tolerance, size)))
  if would_fill and not is_any_filled(without_holes) { expect pieces == without_holes }
}

// At a quarter of its size and a tolerance of 3, the bank is a line, but the others still fill.
const thin_bank: Ring = points([(0, 12), (40, 0), (760, 0), (800, 12), (760, 24), (40, 24)])
const isle: Ring = points([(360, 2), (440, 2), (440, 22), (360, 22)])
const isle_pond: Ring = points([(380, 3), (420, 3), (420, 21), (380, 21)])

fn zoomed_out(rings: List<Ring>) -> List<Shape> {
  cut(seams.remove(area(:lake, rings)), 2, 3, 1000).map(piece => piece.shape)
}

test "a thin lake loses its specks of holes, and the ponds in its islands, along with those" {
  speck: Ring = points(each([(99, 9), (101, 9), (99, 11)], [(99, 9), (99, 9), (99, 9)]))
  expect zoomed_out([isle_pond, speck, isle, thin_bank])
    == [Shape { strokes: [points([(0, 3), (200, 3), (0, 3)])] }]
}

test "an area's other thin parts still show when its holes go" {
  (other, dot) = (viewer.moved(thin_bank, 0, 80), points([(4, 200), (4, 200), (4, 200)]))
  expect zoomed_out([thin_bank, isle, other, dot]) == zoomed_out([thin_bank, other, dot])
}

test "when an island goes, so does a seam's stroke across it, but not a spike outside the lake" {
  west = points([(0, 12), (40, 0), (400, 0), (400, 24), (40, 24)])
  east = points([(400, 0), (760, 0), (800, 12), (760, 24), (400, 24)])
  spike = points([(100, 12), (100, 600), (100, 12)])
  expect zoomed_out([west, east, isle]) == zoomed_out([thin_bank])
  expect zoomed_out([west, east, isle, spike]) == zoomed_out([west, east, spike])
}

test "holes are kept while any true ground is filled" {
  // One lies apart, and the other is partly a hole.
  other: Ring = viewer.moved(isle, 200, each(80, 8))
  expect zoomed_out([thin_bank, isle, other]) == zoomed_out([isle, other])
}

test "a moat that's left with just an island shows as a line, and floods nothing" {
  outer = points([(0, 0), (403, 0), (403, 403), (200, 412), (0, 403)])
  inner = points([(1, 1), (402, 1), (402, 402), (200, 388), (1, 402)])
  island = points([(190, 390), (210, 390), (210, 410), (190, 410)])
  expect zoomed_out([outer, inner, island])
    == [Shape { strokes: [points([(0, 0), (100, 0), (100, 100), (0, 100), (0, 0)])] }]
}
