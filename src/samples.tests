// Values for the other tests.
import ./features { Feature, Kind }
import ./geometry { Coordinate, Point, Ring, Shape }

// These are few enough that generated points often share a place, a line or a tile's edge.
pub type Near = Int where -20 <= it <= 20
pub type NearPairs = List<(Near, Near)> where it.size >= 1

pub fn points(pairs: [(Coordinate, Coordinate)]) -> List<Point> {
  pairs.map(((x, y)) => Point { x, y })
}

pub fn near_points(pairs: NearPairs) -> List<Point> { pairs.map(((x, y)) => Point { x, y }) }

pub fn feature(kind: Kind, shape: Shape) -> Feature {
  Feature { id: 0, kind, importance: 0, shape }
}

pub fn area(kind: Kind, rings: [Ring]) -> Feature { feature(kind, Shape { rings }) }

// With just sixteen places, far apart, sides often overlap or cancel, and a lost one is plain to
// see.
pub type Coarse = Int where 0 <= it <= 3
pub type CoarsePairs = List<(Coarse, Coarse)> where 3 <= it.size <= 8
pub type CoarseRings = List<CoarsePairs> where 1 <= it.size <= 3

pub fn coarse_rings(rings: CoarseRings) -> List<Ring> {
  rings.map(pairs => pairs.map(((x, y)) => Point { x: 6 * x, y: 6 * y }))
}

// Four columns and four rows of cells, which may be narrow, slanted or missing, as rings that lie
// side by side. Where a row is one ring, the corners along its seams don't match.
pub data Patchwork {
  width: Length,
  height: Length,
  slant: Coarse,
  rows: [Cutting; 4],
  gaps: Gaps,
  flips: u32,  // Each bit turns a ring the other way.
}

pub type Length = Int where 1 <= it <= 9
pub type Cutting = whole | cells | triangles
pub type Gaps = List<(Coarse, Coarse)> where it.size <= 4

pub fn Patchwork.ring(self, corners: [(Int, Int)]) -> Ring {
  corners.map(((column, row)) => {
    Point { x: column * @width + row * @slant - 9, y: row * @height - 9 }
  })
}

// The first ring starts at the north-west corner, unless that's missing.
pub fn Patchwork.rings(self) -> List<Ring> {
  var rings = List<Ring>()
  for top, cutting in @rows {
    bottom = top + 1
    if cutting is :whole {
      rings.push(@ring([(0, top), (4, top), (4, bottom), (0, bottom)]))
      continue
    }

    for left in 0..4 {
      right = left + 1
      if @gaps.has((left, top)) { continue }
      if cutting is :cells {
        rings.push(@ring([(left, top), (right, top), (right, bottom), (left, bottom)]))
      } else {
        rings.push(@ring([(left, top), (right, top), (right, bottom)]))
        rings.push(@ring([(right, bottom), (left, bottom), (left, top)]))
      }
    }
  }

  for at in 1..rings.size {
    if ((@flips >> at) & 1) == 1 { rings[at].reverse() }
  }

  rings
}
