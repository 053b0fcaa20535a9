import system { FakeDisk }
import ./features { Feature, Label, Property }
import ./geometry { Shape }
import ./grid { Cell }
import ./samples { points }
import ./schedule { Schedule }
import ./thinning { fit }

with Fs, Disk, FileInfo, FileControl = FakeDisk.new()

const dot = Shape { strokes: [points([(1, 1)])] }
const sea = Feature { id: 1, kind: :sea, importance: 9, shape: dot }

const mill = Feature {
  id: 2,
  kind: :sight,
  importance: -3,
  properties: [Property { key: "name", value: :text("Mill") }],
  shape: dot,
}

fn sample() -> Packed {
  var writer = Writer.new(Settings { max_zoom: 1, tile_size: 10, tolerance: 1, limit: 10 })
  writer.add(0, Run.of(Cell { column: 0, row: 0 }), fit([sea, mill], 10))
  writer.add(1, Run { row: -1, first_column: -2, last_column: 5 }, fit([sea], 10))
  writer.add(1, Run.of(Cell { column: 0, row: 0 }), fit([mill], 99))
  writer.finish(Schedule.of([sea, mill], [], 1).sources)
}

fn reopen(bytes: [u8]) -> Archive {
  io.save("map", bytes)
  open("map")
}

fn Archive.contents_at(self, zoom: Zoom, column: Int, row: Int) -> List<Feature>? {
  @read_tile(try @index.find(zoom, Cell { column, row })).contents
}

test "each tile is found by its zoom and place" {
  map = reopen(sample().bytes)
  expect map.index == sample().index
  expect map.contents_at(0, 0, 0) == [sea]
  expect map.contents_at(1, 0, 0) == [mill]
  expect map.contents_at(1, each(-2, 0, 5), -1) == [sea]
  expect map.contents_at(1, each(-3, 6), -1) is none
}

test "identical tiles are stored once, even across zooms" {
  expect sample().index.stored.size == 2
  expect sample().index.entries.map(entry => entry.stored) == [0, 0, 1]
}

test "a tile of exactly the limit isn't oversized" {
  contents = sample().index
  expect contents.stored[0].size == 10
  expect contents.entries.map(entry => contents.is_oversized(entry)) == [false, false, true]
}

test "what was dropped is kept for the place, and not for the shared tile" {
  omitted = reopen(sample().bytes).read_omissions()
  expect omitted.dropped_from(0) == [Label { id: 2, kind: :sight, importance: -3, name: "Mill" }]
  expect omitted.dropped_from(1).is_empty()
}

fn read_everything(bytes: [u8]) {
  map = reopen(bytes)
  for entry in map.index.entries { _ = map.read_tile(entry) }
  _ = map.read_omissions()
}

test "a change to any byte is noticed" {
  var bytes = sample().bytes
  at = each(0..bytes.size)
  bytes[at] ^= each(0x01, 0x80)
  if at < magic.size {
    expect read_everything(bytes) fails NotAMap {}
  } else {
    expect read_everything(bytes) fails Damaged {}
  }
}

test "a file that's cut short doesn't open" {
  bytes = sample().bytes
  size = each(0..bytes.size)
  if size < header_size {
    expect reopen(bytes[..size]) fails NotAMap {}
  } else {
    expect reopen(bytes[..size]) fails Damaged {}
  }
}
