// Takes the seams out of an area, before it's rounded, simplified or cut. A seam is where sides lie
// on one another with filled ground on both sides, so without it the area fills the same places.
import ./chains { Chain }
import ./features { Feature }
import ./geometry { Point, Ring, Shape, Side, Stroke }
import ./shore { Mark }
import ./survey { Surveyor }

const hash_factor = 0x5851_f42d_4c95_7f2d

// Some of the side that's at this position, running the same way.
data Part { side: Size, from: Point, to: Point }

// The ends may be given in either order.
fn Part.of(sides: [Side], side: Size, a: Point, b: Point) -> Part {
  is_forward = is_rising(a, b) == is_rising(sides[side].from, sides[side].to)
  if is_forward { Part { side, from: a, to: b } } else { Part { side, from: b, to: a } }
}

fn is_rising(from: Point, to: Point) -> Bool { (from.x, from.y) < (to.x, to.y) }

// Where the part comes, going around each ring in turn.
fn Part.place(self, sides: [Side]) -> (Size, Int) {
  start = sides[@side].from
  (@side, (@from.x - start.x).abs() + (@from.y - start.y).abs())
}

// Where an even number of sides lie on one another, the ground is alike on both sides. If it's just
// one ring that goes there and back, `back` is the other side's position.
data Overlap { part: Part, back: Size? }

// Most areas have no overlap, and this shows that in a fraction of the time and room. Two lines
// may share a hash, so a true answer isn't certain.
fn may_overlap(rings: [Ring]) -> Bool {
  var stretches = List<(Int, Int, Int)>()
  for ring in rings {
    for (from, to) in geometry.sides(ring) {
      if from == to { continue }
      ((dx, dy, offset, low), (_, _, _, high)) = shore.ends_of(from, to)
      stretches.push(((dx *% hash_factor +% dy) *% hash_factor +% offset, low, high))
    }
  }

  stretches.sort()
  any at in 1..stretches.size {
    stretches[at].0 == stretches[at - 1].0 and stretches[at].1 < stretches[at - 1].2
  }
}

// Splits the sides wherever an overlap begins or ends. Returns the shore, and the overlaps.
fn split(sides: [Side]) -> (List<Part>, List<Overlap>) {
  var ends = List<(Mark, Size)>()
  for at, side in sides {
    (low, high) = shore.ends_of(side.from, side.to)
    ends.extend([(low, at), (high, at)])
  }

  ends.sort()
  var shore_parts = List<Part>(), overlaps = List<Overlap>()
  var open = Set<Size>(), last = Point { x: 0, y: 0 }
  for (_, at) in ends {
    (from, to) = (sides[at].from, sides[at].to)
    here = if open.has(at) == is_rising(from, to) { to } else { from }
    if not open.is_empty() and here != last {
      part = Part.of(sides, open.key_at(0), last, here)
      if open.size % 2 == 1 {
        shore_parts.push(part)
      } else {
        is_one_ring = open.size == 2 and sides[open.key_at(1)].ring == sides[part.side].ring
        overlaps.push(Overlap { part, back: if is_one_ring { open.key_at(1) } else { none } })
      }
    }

    if not open.add(at) { open.swap_remove(at) }
    last = here
  }

  (shore_parts, overlaps)
}

// A ring breaks into chains wherever something was cut out of it.
fn chains_of(take parts: List<Part>, sides: [Side]) -> List<Chain> {
  claim result.is_empty() == (old parts).is_empty()

  parts.sort_by(part => part.place(sides))
  var found = List<Chain>()
  for at, part in parts {
    previous = parts[max(at - 1, 0)]
    is_unbroken = at > 0
      and previous.to == part.from
      and part.side <= previous.side + 1
      and sides[part.side].ring == sides[previous.side].ring
    if not is_unbroken {
      found.push([part.from, part.to])
      continue
    }

    edit chain = found[found.size - 1]
    if part.side == previous.side { chain[chain.size - 1] = part.to } else { chain.push(part.to) }
  }

  found
}

// Returns none if the area has no seam. An overlap with blank ground on both sides is part of the
// true outline. A ring's own spike stays in that ring. Any other becomes a stroke, since rings that
// were made of those could come to fill something when they're simplified.
fn true_outline(rings: [Ring]) -> Shape? {
  claim if result is some(shape) { not shape.rings.is_empty() }

  if not may_overlap(rings) { return none }
  sides = geometry.sides_of_area(rings).filter(side => side.from != side.to)
  var (kept, overlaps) = split(sides)
  if kept.is_empty() or overlaps.is_empty() { return none }
  overlaps.sort_by_int(overlap => survey.walking_order(overlap.part.from))

  var surveyor = Surveyor.of(kept.map(part => Side { from: part.from, to: part.to, ring: 0 }))
  var loose = List<Part>(), has_seam = false
  for Overlap { part, back } in overlaps {
    var blanks = List<Part>(), is_all_blank = true
    surveyor.walk(part.from, part.to, (from, to, enclosing) => {
      if enclosing.is_empty() {
        blanks.push(Part { ..part, from, to })
      } else {
        is_all_blank = false
      }
    })

    if not is_all_blank { has_seam = true }
    if is_all_blank and back is some(side) {
      kept.extend([part, Part.of(sides, side, part.from, part.to)])
    } else {
      loose.append(blanks)
    }
  }

  if not has_seam { return none }
  dots = rings.filter(ring => ring.all(corner => corner == ring[0]))
  strokes: List<Stroke> = chains_of(loose, sides).map(chain => chain)
  Shape { rings: chains.join(chains_of(kept, sides)) + dots, strokes }
}

pub fn remove(take feature: Feature) -> Feature {
  claim result == Feature { ..old feature, shape: result.shape }
  claim if (old feature).shape.rings.is_empty() { result == old feature }
  claim result.shape.rings.is_empty() == (old feature).shape.rings.is_empty()

  if feature.shape.rings.is_empty() { return feature }
  if true_outline(feature.shape.rings) is some(shape) { feature.shape = shape }
  feature
}
