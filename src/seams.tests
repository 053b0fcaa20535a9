import ./samples { CoarseRings, Patchwork, coarse_rings, points }
import ./viewer

fn box(west: Int, north: Int, east: Int, south: Int) -> Ring {
  points([(west, north), (east, north), (east, south), (west, south)])
}

test "rings are joined just along the stretch that they share" {
  expect true_outline([box(0, 0, 4, 6), box(4, 2, 8, 9)])
    == Shape { rings: [points([(0, 0), (4, 0), (4, 2), (8, 2), (8, 9), (4, 9), (4, 6), (0, 6)])] }
}

test "rings that only nearly meet, or touch at a corner, aren't joined" {
  expect true_outline([box(0, 0, 4, 6), each(box(5, 0, 8, 6), box(4, 6, 8, 9))]) is none
}

test "an overlap with blank ground on both sides isn't a seam" {
  lake = box(0, 0, 9, 9)
  expect true_outline([lake, lake]) is none
  expect true_outline([lake, box(0, 2, 4, 4)]) is none
  expect true_outline([lake, box(2, 2, 4, 4), box(4, 2, 6, 4)]) is none
  expect true_outline([points([(0, 0), (9, 0), (20, 0), (9, 0), (9, 9)])]) is none
}

test "a ring's slit to its own hole is a seam" {
  keyhole = box(0, 0, 9, 9) + points([(0, 0)]) + box(3, 3, 6, 6) + points([(3, 3)])
  expect true_outline([keyhole]) == Shape { rings: [box(0, 0, 9, 9), box(3, 3, 6, 6)] }
}

test "a spike stays in its ring, and so does a speck of a hole" {
  east = points([(4, 0), (8, 0), (8, 3), (20, 3), (8, 3), (8, 6), (4, 6)])
  speck = points([(2, 2), (2, 2), (2, 2)])
  expect true_outline([box(0, 0, 4, 6), east, speck])?.rings
    == [points([(0, 0), (8, 0), (8, 3), (20, 3), (8, 3), (8, 6), (0, 6)]), speck]
}

test "where a hole crosses a seam, the part inside the hole is a stroke" {
  hole = points([(2, 2), (9, 4), (9, 7), (2, 9)])
  expect true_outline([box(0, 0, 5, 12), box(5, 0, 12, 12), hole])
    == Shape { rings: [box(0, 0, 12, 12), hole], strokes: [points([(5, 3), (5, 8)])] }
}

test "cells that lie wholly in a hole leave no rings there, which could flood it" {
  cells = List.filled_by(36, at => box(at % 6 * 4, at / 6 * 4, at % 6 * 4 + 4, at / 6 * 4 + 4))
  island = box(2, 2, 22, 22)
  expect true_outline(cells + [island])?.rings == [box(0, 0, 24, 24), island]
}

test "50,000 slanting strips don't take quadratic time" {
  strips: List<Ring> = List.filled_by(50_000, at => {
    points([(at, -at), (at + 1, -at - 1), (at + 90_001, 89_999 - at), (at + 90_000, 90_000 - at)])
  })

  expect true_outline(strips)?.rings.map(ring => ring.size) == [4]
}

// Only the end of a stroke is ever rounded.
fn check_outline(rings: [Ring]) {
  area = viewer.Area.of(rings)
  shape = true_outline(rings) else {
    expect not area.has_seam()
    return
  }

  expect area.has_seam() and not viewer.Area.of(shape.rings).has_seam()
  expect not viewer.is_visible(Shape { rings: rings + shape.rings })
  drawn = Shape { ..shape, strokes: shape.strokes + shape.rings.map(geometry.outline) }
  margin = if shape.strokes.is_empty() { 0.001 } else { 0.71 }
  expect area.blemishes(drawn, margin) == []
  expect area.lost_outline(drawn, margin) == []
}

test "just the seams go, and the fill is the same, however the sides overlap" (drawn: CoarseRings) {
  rings = coarse_rings(drawn)
  check_outline(rings + each([], [box(0, 0, 18, 18)], [box(0, 0, 6, 18), box(6, 0, 18, 18)]))
}

test "the same holds for cells with rings across them" (patchwork: Patchwork, drawn: CoarseRings) {
  check_outline(patchwork.rings() + each([], coarse_rings(drawn)))
}
