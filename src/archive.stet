// The one file that holds a whole map: a header, the index, and a body of tiles and omissions.
import crc
import io
import ./features { Feature }
import ./grid { Run }
import ./index { Block, Entry, Index, Settings, Zoom }
import ./omissions { Omissions }
import ./pool { Pool }
import ./tile { Tile }
import ./wire { Damaged }

const magic = "TOURMAP1"
const header_size = 20

// A map that's being put together.
pub type Writer { settings: Settings, tiles: Pool, entries: List<Entry>, omitted: Omissions }

pub fn Writer.new(settings: Settings) -> Writer {
  Writer { settings, tiles: Pool.new(), entries: [], omitted: Omissions.new() }
}

pub fn Writer.add(edit self, zoom: Zoom, run: Run, bytes: [u8], dropped: [Feature]) {
  for feature in dropped { @omitted.add(@entries.size, feature) }
  @entries.push(Entry { zoom, run, stored: @tiles.add(bytes) })
}

pub data Packed { bytes: List<u8>, index: Index, dropped_count: Size }

fn append_block(edit body: List<u8>, bytes: [u8]) -> Block {
  block = Block.of(bytes, body.size)
  body.extend(bytes)
  block
}

pub fn Writer.finish(self) -> Packed {
  var body = List<u8>(), stored = List<Block>()
  for bytes in @tiles.items { stored.push(append_block(edit body, bytes)) }
  omitted = append_block(edit body, @omitted.encode())
  contents = Index { settings: @settings, stored, omissions: omitted, entries: @entries }
  index_bytes = contents.encode()

  var header = copy magic.bytes
  header.put_le64(u64(index_bytes.size))
  header.put_le32(crc.crc32(0, index_bytes))
  Packed {
    bytes: header + index_bytes + body,
    index: contents,
    dropped_count: @omitted.feature_count(),
  }
}

pub data NotAMap {}

// An open map. Only its index is in memory, and a tile is read when it's asked for.
pub type Archive { file: io.File, body_start: Size, pub readonly index: Index }

fn read_checked(file: io.File, start: Size, block: Block) -> List<u8> {
  bytes = file.read_exact(start + block.offset, block.size) else fail Damaged {}
  if crc.crc32(0, bytes) != block.checksum { fail Damaged {} }
  bytes
}

pub fn open(path: Path) -> Archive {
  file = io.open(path)
  file_size = file.size()
  header = file.read_exact(0, header_size) else fail NotAMap {}
  if not header.starts_with(magic) { fail NotAMap {} }
  size = Size.of(header.load_le64(8)) else fail Damaged {}
  body_size = Size.of(file_size - header_size - size) else fail Damaged {}
  bytes = read_checked(file, header_size, Block { offset: 0, size, checksum: header.load_le32(16) })
  Archive { file, body_start: header_size + size, index: index.decode(bytes, body_size) }
}

pub fn Archive.read_tile(self, entry: Entry) -> Tile {
  bytes = read_checked(@file, @body_start, @index.stored[entry.stored])
  tile.decode(bytes, @index.settings.tile_size)
}

pub fn Archive.read_omissions(self) -> Omissions {
  omissions.decode(read_checked(@file, @body_start, @index.omissions))
}
