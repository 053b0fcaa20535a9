// Joins what's left of an area's rings, once stretches are cut out of them, into rings again.
import ./geometry { Point, Ring, cross }

// Corners that follow each other in a ring, with no repeats side by side.
pub type Chain = List<Point> where it.size >= 2

fn end_of(chain: Chain) -> Point { chain[chain.size - 1] }

fn goes_straight(before: Point, point: Point, after: Point) -> Bool {
  onward = (point.x - before.x) * (after.x - point.x) + (point.y - before.y) * (after.y - point.y)
  cross(before, point, after) == 0 and onward > 0
}

// Each chain starts where the one before it ends. A joint along a straight side is left out, since
// zooming out would round it into a corner.
fn ring_of(lap: [Chain]) -> Ring {
  var corners = List<Point>()
  for at, chain in lap {
    previous = lap[(at + lap.size - 1) % lap.size]
    if not goes_straight(previous[previous.size - 2], chain[0], chain[1]) { corners.push(chain[0]) }
    corners.extend(chain[1..chain.size - 1])
  }

  corners
}

// An even number of the chains have to end at each point. A ring is closed as soon as it returns
// to a joint, so a hole that touches the shore there is still a ring of its own.
pub fn join(chains: [Chain]) -> List<Ring> {
  claim chains.is_empty() or not result.is_empty()

  var ending_at = Map<Point, List<Size>>()
  for at, chain in reverse chains {
    for point in [chain[0], end_of(chain)] { ending_at.get_or_insert(point, []).push(at) }
  }

  var rings = List<Ring>(), is_used = List.filled(chains.size, false)
  var trail = List<Chain>(), joints = Map<Point, Size>()
  for first, chain in chains {
    invariant trail.is_empty() and (not rings.is_empty() or (first == 0 and not is_used.has(true)))

    var here = chain[0]
    while not is_used[first] or not trail.is_empty() {
      next = ending_at[here].pop() else panic("a chain leaves wherever one arrives")
      if replace(edit is_used[next], true) { continue }
      joints[here] = trail.size
      trail.push(if chains[next][0] == here { chains[next] } else { chains[next].reversed() })
      here = end_of(trail[trail.size - 1])
      if joints.get(here) is some(start) {
        lap = trail.split_off(start)
        for done in lap { joints.swap_remove(done[0]) }
        rings.push(ring_of(lap))
      }
    }
  }

  rings
}
