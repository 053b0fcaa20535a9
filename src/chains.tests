import ./samples { points }

test "chains are joined whichever way they run, with no corner along a straight side" {
  west: Chain = points([(4, 6), (0, 6), (0, 0), (4, 0)])
  east: Chain = points([(4, 0), (8, 0), (8, 4), (4, 6)])
  expect join([west, each(east, east.reversed())])
    == [points([(4, 6), (0, 6), (0, 0), (8, 0), (8, 4)])]
}

test "a joint at the tip of a spike is kept" {
  expect join([points([(0, 0), (9, 0)]), points([(9, 0), (0, 0)])]) == [points([(0, 0), (9, 0)])]
}

test "a hole that touches the shore at a joint is a ring of its own" {
  (west, east) = (points([(0, 9), (0, 0), (5, 0)]), points([(5, 0), (9, 0), (9, 9), (0, 9)]))
  hole = points([(5, 0), (6, 3), (4, 3), (5, 0)])
  expect join([west, hole, east])
    == [points([(5, 0), (6, 3), (4, 3)]), points([(0, 9), (0, 0), (9, 0), (9, 9)])]
}
