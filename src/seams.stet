// Takes the seams out of an area, before it's rounded, simplified or cut. A seam is where sides lie
// on one another with filled ground on both sides, so without it the area fills the same places.
import ./chains { Chain }
import ./features { Feature }
import ./geometry { Point, Ring, Shape, Side, Stroke }
import ./sets
import ./shore { Place }
import ./survey { Surveyor }

// A stretch where an even number of sides lie on one another, so that the ground is alike on both
// sides. If it's just one ring that goes there and back, `back` is the corner of its other side.
data Overlap { side: Side, back: Size? }

// Where a side starts and ends along its line. Two lines may share a hash.
data Span is Ordered { line_hash: Int, low: Int, high: Int }

const hash_factor = 0x5851_f42d_4c95_7f2d

fn line_hash(place: Place) -> Int {
  (place.dx *% hash_factor +% place.dy) *% hash_factor +% place.offset
}

// Most areas have no overlap, and this shows that in a fraction of the time and room. A true answer
// isn't certain.
fn may_overlap(rings: [Ring]) -> Bool {
  var spans = List<Span>()
  for side in geometry.sides(rings) {
    if side.from == side.to { continue }
    (low, high) = shore.ends_of(side.from, side.to)
    spans.push(Span { line_hash: line_hash(low), low: low.along, high: high.along })
  }

  spans.sort()
  any at in 1..spans.size {
    spans[at].line_hash == spans[at - 1].line_hash and spans[at].low < spans[at - 1].high
  }
}

// Splits the sides wherever an overlap begins or ends. Returns the shore, and the overlaps.
fn split(rings: [Ring]) -> (List<Side>, List<Overlap>) {
  sides = geometry.sides(rings).filter(side => side.from != side.to)
  var ends = List<(Place, Size)>()
  for at, side in sides {
    (low, high) = shore.ends_of(side.from, side.to)
    ends.extend([(low, at), (high, at)])
  }

  ends.sort()
  var shore_sides = List<Side>(), overlaps = List<Overlap>()
  var open = Set<Size>(), last = Point { x: 0, y: 0 }
  for (_, at) in ends {
    (from, to) = (sides[at].from, sides[at].to)
    here = if open.has(at) == (from < to) { to } else { from }
    if not open.is_empty() and here != last {
      side = sides[open.key_at(0)].between(last, here)
      if open.size % 2 == 1 {
        shore_sides.push(side)
      } else {
        other = sides[open.key_at(1)]
        is_one_ring = open.size == 2 and other.ring == side.ring
        overlaps.push(Overlap { side, back: if is_one_ring { other.corner } else { none } })
      }
    }

    sets.toggle(edit open, at)
    last = here
  }

  (shore_sides, overlaps)
}

// Where a stretch of a side comes, going around each ring in turn.
fn order_in_area(side: Side, rings: [Ring]) -> (Size, Size, Int) {
  start = rings[side.ring][side.corner]
  (side.ring, side.corner, (side.from.x - start.x).abs() + (side.from.y - start.y).abs())
}

// Whether the second carries on from the first, with no whole side cut out between them.
fn carries_on(first: Side, second: Side, rings: [Ring]) -> Bool {
  first.ring == second.ring
    and first.to == second.from
    and every at in first.corner + 1..second.corner {
      rings[first.ring][at] == rings[first.ring][at + 1]
    }
}

// A ring breaks into chains wherever something was cut out of it.
fn chains_of(take sides: List<Side>, rings: [Ring]) -> List<Chain> {
  claim result.is_empty() == (old sides).is_empty()

  sides.sort_by(side => order_in_area(side, rings))
  var found = List<Chain>()
  for at, side in sides {
    if at == 0 or not carries_on(sides[at - 1], side, rings) {
      found.push([side.from, side.to])
      continue
    }

    edit chain = found[found.size - 1]
    is_same_side = side.corner == sides[at - 1].corner
    if is_same_side { chain[chain.size - 1] = side.to } else { chain.push(side.to) }
  }

  found
}

// What's left of an area's sides once its seams are out. An overlap with blank ground on both sides
// is part of the true outline. A ring's own spike stays in that ring. Any other is loose, since
// rings that were made of those could come to fill something when they're simplified.
data Remains { in_rings: List<Side>, loose: List<Side> = [] }

// Walks along each overlap, and leaves out its stretches on filled ground. Returns none if there
// aren't any.
fn survey_overlaps(take shore_sides: List<Side>, overlaps: [Overlap], rings: [Ring]) -> Remains? {
  claim if result is some(remains) { remains.in_rings.size >= (old shore_sides).size }

  var surveyor = Surveyor.of(shore_sides)
  var remains = Remains { in_rings: shore_sides }, has_seam = false
  for Overlap { side, back } in overlaps {
    var blanks = List<Side>(), is_all_blank = true
    surveyor.walk(side.from, side.to, (from, to, enclosing) => {
      if survey.is_filled(enclosing) {
        is_all_blank = false
      } else {
        blanks.push(Side { ..side, from, to })
      }
    })

    if not is_all_blank { has_seam = true }
    if is_all_blank and back is some(corner) {
      remains.in_rings.extend([side, Side.of(rings, side.ring, corner).between(side.from, side.to)])
    } else {
      remains.loose.append(blanks)
    }
  }

  if has_seam { remains } else { none }
}

// A ring that's just a dot had no side to split, so it's taken as it was.
fn rebuild(take remains: Remains, rings: [Ring]) -> Shape {
  claim (old remains).in_rings.is_empty() or not result.rings.is_empty()

  Remains { in_rings, loose } = take remains
  dots = rings.filter(ring => ring.all(corner => corner == ring[0]))
  strokes: List<Stroke> = chains_of(loose, rings).map(chain => chain)
  Shape { rings: chains.join(chains_of(in_rings, rings)) + dots, strokes }
}

// Returns none if the area has no seam.
fn true_outline(rings: [Ring]) -> Shape? {
  claim if result is some(shape) { not shape.rings.is_empty() }

  if not may_overlap(rings) { return none }
  var (shore_sides, overlaps) = split(rings)
  if shore_sides.is_empty() or overlaps.is_empty() { return none }
  overlaps.sort_by_int(overlap => survey.walking_order(overlap.side.from))
  rebuild(try survey_overlaps(shore_sides, overlaps, rings), rings)
}

pub fn remove(take feature: Feature) -> Feature {
  claim result == Feature { ..old feature, shape: result.shape }
  claim if (old feature).shape.rings.is_empty() { result == old feature }
  claim result.shape.rings.is_empty() == (old feature).shape.rings.is_empty()

  if feature.shape.rings.is_empty() { return feature }
  if true_outline(feature.shape.rings) is some(shape) { feature.shape = shape }
  feature
}

// The features are those that were parsed, in order, each less its seams.
pub spec fn are_removed(features: [Feature], parsed: [Feature]) -> Bool {
  features.size == parsed.size and every at, feature in features {
    remove(parsed[at]) returns _ and feature == remove(parsed[at])
  }
}

pub fn remove_all(take parsed: List<Feature>) -> List<Feature> {
  claim are_removed(result, old parsed)

  var features = List<Feature>()
  features.reserve(parsed.size)
  for feature in take parsed { features.push(remove(feature)) }
  features
}
