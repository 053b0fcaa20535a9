const block = Block { offset: 4, size: 6, checksum: 7 }
const entry = Entry { zoom: 1, run: Run { row: -1, first_column: -2, last_column: 5 }, stored: 0 }

const sample = Index {
  settings: Settings { max_zoom: 1, tile_size: 10, tolerance: 1, limit: 10 },
  stored: [block],
  omissions: block,
  entries: [entry],
}

// No checksum catches these, if a faulty writer made them.
test "an index that leads outside the file or the grid is refused" {
  expect decode(sample.encode(), 10) == sample
  expect decode(sample.encode(), 9) fails Damaged {}

  too_far = geometry.max_coordinate + 1
  wrong = each(
    Entry { ..entry, zoom: 2 },
    Entry { ..entry, stored: 1 },
    Entry { ..entry, run: Run { ..entry.run, last_column: -3 } },
    Entry { ..entry, run: Run { ..entry.run, row: too_far } },
    Entry { ..entry, run: Run { ..entry.run, first_column: -too_far } },
    Entry { ..entry, run: Run { ..entry.run, last_column: too_far } },
  )
  expect decode(Index { ..sample, entries: [wrong] }.encode(), 10) fails Damaged {}
}

test "an index whose zoom, tile size or limit is impossible is refused" {
  var bytes = sample.encode()
  (at, value) = each((0, 31), (1, 0), (3, 1))
  bytes[at] = u8(value)
  expect decode(bytes, 10) fails Damaged {}
}
