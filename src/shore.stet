// Where filled ground meets blank ground. That isn't every side of every ring: two sides that lie
// on each other cancel, as the banks of a narrow moat do once they're rounded.
import ./geometry { Point, Ring, Stroke }

// A place along a straight line. The line goes by steps of dx and dy, which have no common factor,
// and the offset tells it from those that are parallel to it. Sorting puts each line's places
// together and in order. It's slower if the line is a record of its own.
pub data Place is Ordered { dx: Int, dy: Int, offset: Int, along: Int }

// The ends are sorted, and the shore runs from the first to the second, from the third to the
// fourth, and so on.
pub type Shore { ends: List<Place> }

// The two ends of a segment, with the lower first.
pub fn ends_of(a: Point, b: Point) -> (Place, Place) {
  require a != b

  (low, high) = if a < b { (a, b) } else { (b, a) }
  steps = (high.x - low.x).gcd(high.y - low.y)
  (dx, dy) = ((high.x - low.x) / steps, (high.y - low.y) / steps)
  first = Place { dx, dy, offset: dy * low.x - dx * low.y, along: dx * low.x + dy * low.y }
  (first, Place { ..first, along: dx * high.x + dy * high.y })
}

pub fn Shore.of(rings: [Ring]) -> Shore {
  var all_ends = List<Place>()
  for side in geometry.sides(rings) {
    if side.from == side.to { continue }
    (low, high) = ends_of(side.from, side.to)
    all_ends.extend([low, high])
  }

  all_ends.sort()
  var ends = List<Place>()
  for end in all_ends {
    if ends.last() == end { ends.truncate(ends.size - 1) } else { ends.push(end) }
  }

  Shore { ends }
}

// Rings with no shore fill nothing.
pub fn Shore.is_empty(self) -> Bool { @ends.is_empty() }

fn Shore.has_segment(self, a: Point, b: Point) -> Bool {
  if a == b { return false }
  (low, high) = ends_of(a, b)
  next = @ends.partition_point(end => end <= low)
  next % 2 == 1 and high <= @ends[next]
}

// Whether the stroke runs along the shore for all of its length. A dot never does.
pub fn Shore.has(self, stroke: Stroke) -> Bool {
  stroke.size > 1 and every at in 1..stroke.size { @has_segment(stroke[at - 1], stroke[at]) }
}
