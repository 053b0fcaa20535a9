// Walks across an area, and says which of its rings enclose each leg of the way. The walk keeps a
// hair east of the grid, and far less than a hair south, so it's never on a side or at a corner.
import ./bounds { Bounds }
import ./geometry { Point, Side, cross, max_coordinate }
import ./sets

// Sides that are near each other, so that a walk can pass by all of them at once.
type Cluster { bounds: Bounds, sides: List<Side> = [], halves: List<Cluster> = [] }

const few_sides = 8

fn middle(side: Side) -> Point {
  Point { x: (side.from.x + side.to.x) / 2, y: (side.from.y + side.to.y) / 2 }
}

fn Cluster.of(take sides: List<Side>) -> Cluster {
  var bounds = Bounds.of([sides[0].from])
  for side in sides { bounds = bounds.including(side.from).including(side.to) }
  Cluster { bounds, sides }
}

// Each split halves the room that the sides' middles take, so there are at most 64 levels.
fn Cluster.split(edit self) {
  middles = Bounds.of(@sides.map(middle))
  if middles.extent() == 0 { return }
  var first = List<Side>(), second = List<Side>()
  for side in replace(edit @sides, []) {
    if middles.has_in_first_half(middle(side)) { first.push(side) } else { second.push(side) }
  }

  @halves = [Cluster.of(first), Cluster.of(second)]
}

// Visits each side that the segment meets, and perhaps some others. A cluster is only split once
// it's reached, so a few walks cost little, however long the shore is.
fn Cluster.each_near(edit self, from: Point, to: Point, visit: fn(Side)) {
  if not @bounds.meets(from, to) { return }
  if @sides.size > few_sides { @split() }
  for side in @sides { visit(side) }
  for edit half in @halves { half.each_near(from, to, visit) }
}

// Which side of a line a point is on, once the point is nudged to the south-east by 1, or to the
// north-west by -1.
fn is_right_of(from: Point, to: Point, point: Point, nudge: Int) -> Bool {
  (cross(from, to, point), nudge * (from.y - to.y), nudge * (to.x - from.x)) > (0, 0, 0)
}

// How far along a walk something is, as an exact fraction.
data Share { along: Int, whole: Int }

fn Share.is_before(self, other: Share) -> Bool {
  i128(@along) * other.whole < i128(other.along) * @whole
}

fn Share.nearest_point(self, from: Point, to: Point) -> Point {
  (some(east), some(south)) = (
    (to.x - from.x).mul_div(@along, @whole, :half_even),
    (to.y - from.y).mul_div(@along, @whole, :half_even),
  ) else panic("a share is from 0 to 1")
  Point { x: from.x + east, y: from.y + south }
}

fn crossing(from: Point, to: Point, side: Side) -> Share? {
  if is_right_of(side.from, side.to, from, 1) == is_right_of(side.from, side.to, to, 1)
      or is_right_of(from, to, side.from, -1) == is_right_of(from, to, side.to, -1) {
    return none
  }

  (before, after) = (cross(side.from, side.to, from).abs(), cross(side.from, side.to, to).abs())
  Share { along: before, whole: before + after }
}

pub type Surveyor { sides: Cluster, place: Point, enclosing: Set<Size> }

// The sides have to make closed loops. Nothing encloses the place where the surveyor starts. If the
// loops are spliced from stretches of several rings, ask only whether the ground `is_filled`.
pub fn Surveyor.of(take sides: List<Side>) -> Surveyor {
  Surveyor { sides: Cluster.of(sides), place: Point { x: max_coordinate, y: 0 }, enclosing: Set() }
}

pub fn is_filled(enclosing: Set<Size>) -> Bool { enclosing.size % 2 == 1 }

// Sorting walks by this keeps the way between them short. It interleaves the coordinates' bits.
pub fn walking_order(start: Point) -> Int {
  (x, y) = (start.x + max_coordinate, start.y + max_coordinate)
  var order = 0
  for bit in 0..31 {
    order |= ((x & (1 << bit)) << bit) | ((y & (1 << bit)) << (bit + 1))
  }

  order
}

// Visits the legs between crossings in order, each with the rings that enclose it. A leg's ends
// are rounded to the grid.
pub fn Surveyor.walk(edit self, from: Point, to: Point, visit: fn(Point, Point, Set<Size>)) {
  @sides.each_near(@place, from, side => {
    if crossing(@place, from, side) is not none { sets.toggle(edit @enclosing, side.ring) }
  })

  var crossings = List<(Share, Size)>()
  @sides.each_near(from, to, side => {
    if crossing(from, to, side) is some(share) { crossings.push((share, side.ring)) }
  })

  crossings.sort_with((a, b) => a.0.is_before(b.0))
  var done = Share { along: 0, whole: 1 }
  for (share, ring) in crossings {
    if done.is_before(share) {
      visit(done.nearest_point(from, to), share.nearest_point(from, to), @enclosing)
    }

    sets.toggle(edit @enclosing, ring)
    done = share
  }

  if done.along < done.whole { visit(done.nearest_point(from, to), to, @enclosing) }
  @place = to
}
