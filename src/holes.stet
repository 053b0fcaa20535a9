// Finds the holes that would be drawn as ground, once the ring around them is too thin to fill.
import ./areas
import ./bounds { Bounds }
import ./geometry { Ring, Shape, Stroke }
import ./shore { Shore }
import ./survey { Surveyor }

// Whether each ring adds to the fill. Two that have come to be the same, as a moat's banks may,
// add nothing.
fn still_filling(simple: [Ring]) -> List<Bool> {
  var is_filling = simple.map(areas.encloses_anything), by_bounds = Map<Bounds, Size>()
  for at, ring in simple {
    if not is_filling[at] { continue }
    bounds = Bounds.of(ring)
    if by_bounds.swap_remove(bounds) is some(twin) and Shore.of([simple[twin], ring]).is_empty() {
      is_filling[twin] = false
      is_filling[at] = false
    } else {
      by_bounds[bounds] = at
    }
  }

  is_filling
}

// A hole is no larger than the ring around it, which settles most areas at once.
fn could_be_holes(rings: [Ring], is_filling: [Bool]) -> Bool {
  var largest_filling = 0, largest_thin = 0
  for at, ring in rings {
    edit largest = if is_filling[at] { largest_filling } else { largest_thin }
    largest = max(largest, Bounds.of(ring).extent())
  }

  0 < largest_filling <= largest_thin
}

// Says which rings lie wholly within others. Returns none unless the rings that still fill do so
// only where the area is blank. Every patch of ground is seen, since it's just east of some side.
fn inner_rings(edit surveyor: Surveyor, rings: [Ring], is_filling: [Bool]) -> List<Bool>? {
  var sides = geometry.sides(rings).list()
  sides.sort_by_int(side => survey.walking_order(side.from))
  var fills_hole = false, fills_ground = false
  var is_ever_alone = List.filled(rings.size, false)
  var is_ever_enclosed = List.filled(rings.size, false)
  for side in sides {
    surveyor.walk(side.from, side.to, (_, _, enclosing) => {
      if not enclosing.is_empty() { is_ever_enclosed[side.ring] = true }
      if enclosing.size == 1 { is_ever_alone[enclosing.key_at(0)] = true }
      if enclosing.count(ring => is_filling[ring]) % 2 == 1 {
        if survey.is_filled(enclosing) { fills_ground = true } else { fills_hole = true }
      }
    })

    if fills_ground { return none }
  }

  if not fills_hole { return none }
  List.filled_by(rings.size, at => is_ever_enclosed[at] and not is_ever_alone[at])
}

fn reaches_outside(edit surveyor: Surveyor, stroke: Stroke) -> Bool {
  var is_outside = false
  for at in 1..stroke.size {
    surveyor.walk(stroke[at - 1], stroke[at], (_, _, enclosing) => {
      if enclosing.is_empty() { is_outside = true }
    })
  }

  is_outside
}

// If the simplified area fills nothing but its holes, returns it without those, or anything in
// them.
pub fn drop_if_only_they_fill(area: Shape, simple: Shape) -> Shape? {
  require simple.rings.size == area.rings.size, simple.strokes.size == area.strokes.size
  claim result != Shape {}

  if area.rings.size < 2 { return none }
  is_filling = still_filling(simple.rings)
  if not could_be_holes(area.rings, is_filling) { return none }
  var surveyor = Surveyor.of(geometry.sides(area.rings).list())
  is_inner = try inner_rings(edit surveyor, area.rings, is_filling)

  var shape = Shape {}
  for at, stroke in simple.strokes {
    if reaches_outside(edit surveyor, area.strokes[at]) { shape.strokes.push(stroke) }
  }

  for at, ring in simple.rings {
    if not is_inner[at] { shape.rings.push(ring) }
  }

  if shape == Shape {} { none } else { shape }
}
