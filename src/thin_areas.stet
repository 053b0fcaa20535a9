// Decides what a feature shows at a zoom, where some or all of an area may be too thin to fill.
import ./areas
import ./features { Feature }
import ./geometry { Ring, Shape, Stroke }
import ./holes

// `simple` is the feature's shape at this zoom. `cut` gives the pieces of a fill and of some lines,
// and leaves out any stretch of a line that's only the edge of that fill.
pub fn show<Piece: Owned>(
  feature: Feature,
  take simple: Shape,
  cut: fn([Ring], [Stroke]) -> List<Piece>,
) -> List<Piece> {
  // A lake, a forest, a sea or a sight shows its fill alone, so long as that's real ground.
  if not feature.kind.keeps_thin_parts and not simple.rings.is_empty() {
    if holes.drop_if_only_they_fill(feature.shape, simple) is some(outer) {
      simple = with_moats_as_lines(outer)
    }

    fill = cut(simple.rings, [])
    if not fill.is_empty() { return fill }
  }

  // Anything else has a line or a dot wherever it's too thin or too small to fill.
  simple.strokes.append(simple.rings.map(geometry.outline))
  cut(simple.rings, simple.strokes)
}

// Once the holes are gone, a ring that still encloses anything is a moat's outer bank. Filled, it
// would flood all that's inside it.
fn with_moats_as_lines(take outer: Shape) -> Shape {
  claim (result == Shape {}) == (old outer == Shape {})

  for ring in replace(edit outer.rings, []) {
    if areas.encloses_anything(ring) {
      outer.strokes.push(geometry.outline(ring))
    } else {
      outer.rings.push(ring)
    }
  }

  outer
}
