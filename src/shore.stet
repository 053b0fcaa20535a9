// Where filled ground meets blank ground. That isn't every side of every ring: two sides that lie
// on each other cancel, as the banks of a narrow moat do once they're rounded.
import ./geometry { Point, Ring, Stroke }

// Three numbers that identify a straight line, and then a position along it.
pub type Mark = (Int, Int, Int, Int)

// The marks are sorted, and the shore runs from the first to the second, from the third to the
// fourth, and so on.
pub type Shore { marks: List<Mark> }

// The two ends of a side, with the lower first.
pub fn ends_of(a: Point, b: Point) -> (Mark, Mark) {
  require a != b

  (from, to) = if a < b { (a, b) } else { (b, a) }
  steps = (to.x - from.x).gcd(to.y - from.y)
  (dx, dy) = ((to.x - from.x) / steps, (to.y - from.y) / steps)
  offset = dy * from.x - dx * from.y
  ((dx, dy, offset, dx * from.x + dy * from.y), (dx, dy, offset, dx * to.x + dy * to.y))
}

pub fn Shore.of(rings: [Ring]) -> Shore {
  var ends = List<Mark>()
  for side in geometry.sides(rings) {
    if side.from == side.to { continue }
    (low, high) = ends_of(side.from, side.to)
    ends.extend([low, high])
  }

  ends.sort()
  var marks = List<Mark>()
  for end in ends {
    if marks.last() == end { marks.truncate(marks.size - 1) } else { marks.push(end) }
  }

  Shore { marks }
}

// Rings with no shore fill nothing.
pub fn Shore.is_empty(self) -> Bool { @marks.is_empty() }

fn Shore.has_segment(self, a: Point, b: Point) -> Bool {
  if a == b { return false }
  (low, high) = ends_of(a, b)
  next = @marks.partition_point(mark => mark <= low)
  next % 2 == 1 and high <= @marks[next]
}

// Whether the stroke runs along the shore for all of its length. A dot never does.
pub fn Shore.has(self, stroke: Stroke) -> Bool {
  stroke.size > 1 and every at in 1..stroke.size { @has_segment(stroke[at - 1], stroke[at]) }
}
