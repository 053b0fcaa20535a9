// What a traveler sees of a shape, worked out slowly from FORMAT.md. This shares no geometry with
// the program.
//
// There are two sets of checks on what's drawn, and each check returns the places that are wrong.
// - `wrongly_filled`, `stray` and `missing` compare it with a shape that's on the zoom's grid. Use
//   these unless a test is about seams. They take lines too, and look at the fill all over, but
//   they let any side be drawn, and let fill stand in for it.
// - `Area.blemishes` and `Area.lost_outline` compare it with an area's true outline, as that is
//   before any rounding. Use these to show that no seam is drawn, and that all the rest is.
import ./geometry { Point, Ring, Shape }

// A place that needn't be on the grid.
pub data Spot { x: F64, y: F64 }
data Segment { from: Spot, to: Spot }

fn Spot.of(point: Point) -> Spot { Spot { x: F64(point.x), y: F64(point.y) } }

// Just south-east of the point, where no side passes.
pub fn Spot.beside(point: Point) -> Spot {
  Spot { x: F64(point.x) + 0.01, y: F64(point.y) + 0.0037 }
}

pub fn Spot.is_near_edge(self, size: Int, margin: F64) -> Bool {
  [@x, @y].any(at => (at - (at / F64(size)).round() * F64(size)).abs() < margin)
}

fn Segment.at(self, share: F64) -> Spot {
  Spot { x: @from.x + share * (@to.x - @from.x), y: @from.y + share * (@to.y - @from.y) }
}

// A place along the segment where no other side is likely to cross or end, since its share of the
// way, 1 / pi, is near no simple fraction.
fn Segment.probe(self) -> Spot { @at(0.318309) }

fn Segment.distance(self, spot: Spot) -> F64 {
  (dx, dy) = (@to.x - @from.x, @to.y - @from.y)
  along = ((spot.x - @from.x) * dx + (spot.y - @from.y) * dy) / (dx * dx + dy * dy)
  nearest = if @from == @to { @from } else { @at(along.clamp(0.0, 1.0)) }
  ((spot.x - nearest.x).powi(2) + (spot.y - nearest.y).powi(2)).sqrt()
}

pub fn distance_to_segment(point: Point, from: Point, to: Point) -> F64 {
  Segment { from: Spot.of(from), to: Spot.of(to) }.distance(Spot.of(point))
}

fn is_near(segments: [Segment], spot: Spot, margin: F64) -> Bool {
  segments.any(segment => segment.distance(spot) < margin)
}

fn spots_along(segments: [Segment]) -> List<Spot> {
  segments.flat_map(segment => List.filled_by(9, step => segment.at(F64(step) / 8.0)))
}

// The first has no length, so that a dot has one too.
fn segments_of(path: [Point]) -> List<Segment> {
  List.filled_by(path.size, at => {
    Segment { from: Spot.of(path[max(at - 1, 0)]), to: Spot.of(path[at]) }
  })
}

fn lines_of(shape: Shape) -> List<Segment> { shape.strokes.flat_map(stroke => segments_of(stroke)) }

fn sides_of(rings: [Ring]) -> List<Segment> {
  rings.flat_map(ring => segments_of(ring + [ring[0]]))
}

// Casts a ray to the east.
fn is_filled(sides: [Segment], spot: Spot) -> Bool {
  crossed = sides.count(side => {
    (side.from.y < spot.y) != (side.to.y < spot.y)
      and spot.x < side.at((spot.y - side.from.y) / (side.to.y - side.from.y)).x
  })

  crossed % 2 == 1
}

pub fn fills(rings: [Ring], spot: Spot) -> Bool { is_filled(sides_of(rings), spot) }

pub fn is_near_side(rings: [Ring], point: Point, margin: F64) -> Bool {
  is_near(sides_of(rings), Spot.of(point), margin)
}

// Puts a tile's shape in its place on the zoom level's grid, beside those of the other tiles.
pub fn add_tile(edit whole: Shape, tile: Shape, column: Int, row: Int, size: Int) {
  for ring in tile.rings { whole.rings.push(moved(ring, column * size, row * size)) }
  for stroke in tile.strokes { whole.strokes.push(moved(stroke, column * size, row * size)) }
}

pub fn moved(path: [Point], east: Int, south: Int) -> List<Point> {
  path.map(point => Point { x: point.x + east, y: point.y + south })
}

// Splits a side at each grid point, since only there can another begin to overlap it.
fn Segment.grid_steps(self) -> List<Segment> {
  (some(across), some(down)) =
    ((@to.x - @from.x).to_int(), (@to.y - @from.y).to_int()) else panic("a side ends on the grid")
  steps = across.gcd(down)
  List.filled_by(steps, step => {
    Segment { from: @at(F64(step) / F64(steps)), to: @at(F64(step + 1) / F64(steps)) }
  })
}

// Whether the ground is filled on just one side of the probe.
fn Segment.divides(self, sides: [Segment]) -> Bool {
  probe = @probe()
  (dx, dy) = (1e-8 * (@from.y - @to.y), 1e-8 * (@to.x - @from.x))
  is_filled(sides, Spot { x: probe.x + dx, y: probe.y + dy })
    != is_filled(sides, Spot { x: probe.x - dx, y: probe.y - dy })
}

fn real_shore(sides: [Segment]) -> List<Segment> {
  sides.flat_map(side => side.grid_steps()).filter(step => step.divides(sides))
}

pub fn is_shore(rings: [Ring], from: Point, to: Point) -> Bool {
  sides = sides_of(rings)
  Segment { from: Spot.of(from), to: Spot.of(to) }.grid_steps().all(step => step.divides(sides))
}

// Whether a viewer that fills rings, but doesn't outline them, would show anything.
pub fn is_visible(drawn: Shape) -> Bool {
  not (drawn.strokes.is_empty() and real_shore(sides_of(drawn.rings)).is_empty())
}

// The places within `reach` of the origin that only one of the shapes fills, apart from those
// within the margin of the source's shore.
pub fn wrongly_filled(source: Shape, drawn: Shape, reach: Int, margin: F64) -> List<Spot> {
  (shore, drawn_sides) = (sides_of(source.rings), sides_of(drawn.rings))
  var wrong = List<Spot>()
  for x in -reach..=reach by 2 {
    for y in -reach..=reach by 2 {
      spot = Spot.beside(Point { x, y })
      if is_filled(shore, spot) == is_filled(drawn_sides, spot) { continue }
      if not is_near(shore, spot, margin) { wrong.push(spot) }
    }
  }

  wrong
}

// The places on the drawn lines that aren't within the margin of a line or a shore of the source.
pub fn stray(source: Shape, drawn: Shape, margin: F64) -> List<Spot> {
  course = lines_of(source) + sides_of(source.rings)
  spots_along(lines_of(drawn)).filter(spot => not is_near(course, spot, margin))
}

// The places on the source's lines and outlines that have no drawn line or fill within the margin.
pub fn missing(source: Shape, drawn: Shape, margin: F64) -> List<Spot> {
  sides = sides_of(drawn.rings)
  shown = lines_of(drawn) + real_shore(sides)
  spots_along(lines_of(source) + sides_of(source.rings)).filter(spot => {
    not is_near(shown, spot, margin) and not is_filled(sides, spot)
  })
}

// How far along this segment another's line meets it, or that one's end is if they're parallel.
fn Segment.meeting(self, other: Segment) -> F64 {
  (dx, dy) = (@to.x - @from.x, @to.y - @from.y)
  (ex, ey) = (other.to.x - other.from.x, other.to.y - other.from.y)
  (x, y) = (other.to.x - @from.x, other.to.y - @from.y)
  if dx * ey == dy * ex { return (x * dx + y * dy) / (dx * dx + dy * dy) }
  (x * ey - y * ex) / (dx * ey - dy * ex)
}

// Splits a side wherever the ground beside it might change.
fn Segment.split_by(self, sides: [Segment]) -> List<Segment> {
  if @from == @to { return [] }
  var shares = sides.map(side => @meeting(side)).filter(share => 0.0 < share < 1.0) + [0.0, 1.0]
  shares.sort_by(share => share)
  shares.dedup_by(share => (share * 1e9).round())
  List.filled_by(shares.size - 1, at => Segment { from: @at(shares[at]), to: @at(shares[at + 1]) })
}

fn Segment.is_seam(self, sides: [Segment]) -> Bool {
  is_filled(sides, @probe().nudged(1.0)) and is_filled(sides, @probe().nudged(-1.0))
}

// No side runs in this direction.
fn Spot.nudged(self, way: F64) -> Spot { Spot { x: @x + way * 1e-8, y: @y + way * 0.707107e-8 } }

// An area's sides, sorted into its seams, which have filled ground on both sides, and the rest.
pub type Area { sides: List<Segment>, seams: List<Segment>, outline: List<Segment> }

// The area is shrunk by the scale, with no rounding.
pub fn Area.of(rings: [Ring], scale: Int = 1) -> Area {
  var area = Area { sides: [], seams: [], outline: [] }
  sides = sides_of(rings)
  for side in sides {
    area.sides.push(side.shrunk(scale))
    for segment in side.split_by(sides) {
      edit list = if segment.is_seam(sides) { area.seams } else { area.outline }
      list.push(segment.shrunk(scale))
    }
  }

  dots = rings.filter(ring => ring.all(corner => corner == ring[0]))
  area.outline.extend(sides_of(dots).map(dot => dot.shrunk(scale)))
  area
}

fn Segment.shrunk(self, scale: Int) -> Segment {
  Segment {
    from: Spot { x: @from.x / F64(scale), y: @from.y / F64(scale) },
    to: Spot { x: @to.x / F64(scale), y: @to.y / F64(scale) },
  }
}

pub fn Area.has_seam(self) -> Bool { not @seams.is_empty() }

// The places beyond the margin of the true outline that have a line or a shore, or that are beside
// a side and are wrongly filled or blank.
pub fn Area.blemishes(self, drawn: Shape, margin: F64) -> List<Spot> {
  sides = sides_of(drawn.rings)
  misfilled = (@seams + @outline)
    .map(segment => segment.probe().nudged(1.0))
    .filter(spot => { is_filled(@sides, spot) != is_filled(sides, spot) })

  (misfilled + spots_along(lines_of(drawn) + real_shore(sides))).filter(spot => {
    not is_near(@outline, spot, margin)
  })
}

// The places on the true outline that have no line or shore within the margin.
pub fn Area.lost_outline(self, drawn: Shape, margin: F64) -> List<Spot> {
  shown = lines_of(drawn) + real_shore(sides_of(drawn.rings))
  spots_along(@outline).filter(spot => not is_near(shown, spot, margin))
}
