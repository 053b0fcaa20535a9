// The index of a map file, which says how the map was built and where each tile is.
import crc
import ./geometry { Coordinate }
import ./grid { Cell, Run, TileSize }
import ./simplify { Tolerance }
import ./thinning { SizeLimit }
import ./wire { Damaged, Reader }

// Zoom 0 is the farthest out. The deepest has the input's own grid, and each one above halves it.
pub type Zoom = Int where 0 <= it <= 30

pub data Settings { max_zoom: Zoom, tile_size: TileSize, tolerance: Tolerance, limit: SizeLimit }

// Some bytes in the body of the file.
pub data Block { offset: Size, size: Size, checksum: u32 }

pub fn Block.of(bytes: [u8], offset: Size) -> Block {
  Block { offset, size: bytes.size, checksum: crc.crc32(0, bytes) }
}

// Each tile of the run is the stored tile with this position.
pub data Entry { zoom: Zoom, run: Run, stored: Size }

pub fn Entry.covers(self, zoom: Zoom, cell: Cell) -> Bool { @zoom == zoom and @run.has(cell) }

// Entries go by zoom, then by row, and then by column.
pub spec fn Entry.is_before(self, zoom: Int, row: Int, column: Int) -> Bool {
  if @zoom != zoom { return @zoom < zoom }
  if @run.row != row { @run.row < row } else { @run.last_column < column }
}

// So no two of them cover the same tile.
pub spec fn are_in_order(entries: [Entry]) -> Bool {
  every at, later in entries {
    every earlier in 0..at {
      entries[earlier].is_before(later.zoom, later.run.row, later.run.first_column)
    }
  }
}

pub data Index { settings: Settings, stored: List<Block>, omissions: Block, entries: List<Entry> }

pub fn Index.find(self, zoom: Zoom, cell: Cell) -> Entry? {
  claim (result is none) == not @entries.any(entry => entry.covers(zoom, cell))
  claim every entry in @entries {
    if are_in_order(@entries) and entry.covers(zoom, cell) { result == entry }
  }

  @entries.first_where(entry => entry.covers(zoom, cell))
}

pub fn Index.is_oversized(self, entry: Entry) -> Bool {
  @stored[entry.stored].size > @settings.limit
}

fn put_block(edit out: List<u8>, block: Block) {
  for number in [block.offset, block.size, Int(block.checksum)] {
    wire.put_number(edit out, number)
  }
}

fn put_entry(edit out: List<u8>, entry: Entry) {
  wire.put_number(edit out, entry.zoom)
  wire.put_signed(edit out, entry.run.row)
  wire.put_signed(edit out, entry.run.first_column)
  wire.put_signed(edit out, entry.run.last_column)
  wire.put_number(edit out, entry.stored)
}

pub fn Index.encode(self) -> List<u8> {
  var out = List<u8>()
  wire.put_number(edit out, @settings.max_zoom)
  wire.put_number(edit out, @settings.tile_size)
  wire.put_number(edit out, @settings.tolerance)
  wire.put_number(edit out, @settings.limit)
  wire.put_number(edit out, @stored.size)
  for block in @stored { put_block(edit out, block) }
  put_block(edit out, @omissions)
  wire.put_number(edit out, @entries.size)
  for entry in @entries { put_entry(edit out, entry) }
  out
}

fn read_settings(edit reader: Reader) -> Settings {
  Settings {
    max_zoom: Zoom.of(reader.number()) else fail Damaged {},
    tile_size: TileSize.of(reader.number()) else fail Damaged {},
    tolerance: Tolerance.of(reader.number()) else fail Damaged {},
    limit: SizeLimit.of(reader.number()) else fail Damaged {},
  }
}

fn read_block(edit reader: Reader, body_size: Size) -> Block {
  (offset, size) = (reader.number(), reader.number())
  if size > body_size - offset { fail Damaged {} }
  Block { offset, size, checksum: u32.of(reader.number()) else fail Damaged {} }
}

fn read_entry(edit reader: Reader, max_zoom: Zoom, stored_count: Size) -> Entry {
  zoom = reader.number()
  run = Run {
    row: Coordinate.of(reader.signed()) else fail Damaged {},
    first_column: Coordinate.of(reader.signed()) else fail Damaged {},
    last_column: Coordinate.of(reader.signed()) else fail Damaged {},
  }

  stored = reader.number()
  if zoom > max_zoom or run.last_column < run.first_column or stored >= stored_count {
    fail Damaged {}
  }

  Entry { zoom, run, stored }
}

pub fn decode(bytes: [u8], body_size: Size) -> Index {
  // Whatever the bytes are, each entry leads to a block that's inside the file.
  claim if succeeds {
    every entry in result.entries {
      result.stored.get(entry.stored) is some(block) and block.offset + block.size <= body_size
    }
  }

  wire.read_all(bytes, reader => {
    settings = read_settings(edit reader)
    stored = reader.list(item => read_block(edit item, body_size))
    omissions = read_block(edit reader, body_size)
    entries = reader.list(item => read_entry(edit item, settings.max_zoom, stored.size))
    Index { settings, stored, omissions, entries }
  })
}
