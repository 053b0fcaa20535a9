// The one file that holds a whole map: a header, the index, and a body of tiles and omissions.
import crc
import io
import ./grid { Run }
import ./index { Block, Entry, Index, Settings, Zoom }
import ./omissions { Drops, Omissions }
import ./pool { Pool }
import ./schedule { Source }
import ./thinning { Thinned }
import ./tile { Tile }
import ./wire { Damaged }

const magic = "TOURMAP1"
const header_size = 20

// A map that's being put together. `added` has the tile of each entry.
pub type Writer {
  pub readonly settings: Settings,
  pub readonly entries: List<Entry> = [],
  pub readonly added: ProofOnly<List<Thinned>> = proof_only([]),
  tiles: Pool = Pool.new(),
  drops: Drops = Drops.new(),
}
  claim index.are_in_order(@entries)
  claim @added.size == @entries.size
    and every thinned in @added { thinned.limit == @settings.limit }
  claim every at, entry in @entries {
    entry.stored < @tiles.items.size and @tiles.items[entry.stored] == @added[at].bytes
  }
  claim every at, thinned in @added { @drops.ids(at) == thinned.dropped.map(goes => goes.id) }
  claim every at: Int { at < @added.size or @drops.ids(at).is_empty() }

pub fn Writer.new(settings: Settings) -> Writer { Writer { settings } }

pub fn Writer.add(edit self, zoom: Zoom, run: Run, thinned: Thinned) {
  proved require thinned.limit == @settings.limit
  proved require every entry in @entries { entry.is_before(zoom, run.row, run.first_column) }
  claim @settings == old @settings and @added == old @added + [thinned]
  claim @entries.last() is some(entry)
    and entry.zoom == zoom
    and entry.run == run
    and @entries == old @entries + [entry]

  for at, feature in thinned.dropped {
    invariant @drops.ids(@entries.size) == thinned.dropped[..at].map(goes => goes.id)
    invariant every other: Int {
      other == @entries.size or @drops.ids(other) == (old @drops).ids(other)
    }

    @drops.add(@entries.size, feature.id)
  }

  @entries.push(Entry { zoom, run, stored: @tiles.add(thinned.bytes) })
  @added = proof_only(@added + [thinned])
}

// Whether the block of a body has just these bytes.
spec fn holds(body: [u8], block: Block, bytes: [u8]) -> Bool {
  block.offset + block.size <= body.size and body[block.offset..block.offset + block.size] == bytes
}

// A finished map. `bytes` is the file, and `tiles` has the tile of each entry of its index.
pub type Packed {
  pub readonly bytes: List<u8>,
  pub readonly index: Index,
  pub readonly dropped_count: Size,
  pub readonly tiles: ProofOnly<List<Thinned>>,
  body: ProofOnly<List<u8>>,
  omitted: ProofOnly<Omissions>,
}
  // The file is a header, which gives the index's size, and then the index and the body.
  claim @bytes.size >= header_size and @bytes[header_size..] == @index.encode() + @body
  claim little_endian(@bytes[8..16]) == @index.encode().size
  // No tile has two entries, and each was thinned to the limit that the index gives.
  claim index.are_in_order(@index.entries)
  claim @tiles.size == @index.entries.size
  claim every thinned in @tiles { thinned.limit == @index.settings.limit }
  // Each entry leads to its own tile's bytes.
  claim every at, entry in @index.entries {
    entry.stored < @index.stored.size
      and holds(@body, @index.stored[entry.stored], @tiles[at].bytes)
  }
  // Identical tiles are stored once.
  claim every at, entry in @index.entries {
    every stored, block in @index.stored {
      if holds(@body, block, @tiles[at].bytes) { stored == entry.stored }
    }
  }
  // The file lists just what was dropped from each entry.
  claim holds(@body, @index.omissions, @omitted.encode())
  claim every at, thinned in @tiles {
    @omitted.drops.ids(at) == thinned.dropped.map(goes => goes.id)
  }

fn append_block(edit body: List<u8>, bytes: [u8]) -> Block {
  block = Block.of(bytes, body.size)
  body.extend(bytes)
  block
}

// The sources are those that the tiles were made from.
pub fn Writer.finish(self, sources: [Source]) -> Packed {
  claim result.index.settings == @settings and result.index.entries == @entries
  claim result.tiles == @added

  var body = List<u8>(), stored = List<Block>()
  for done, bytes in @tiles.items {
    invariant stored.size == done
    invariant every at, block in stored { holds(body, block, @tiles.items[at]) }

    stored.push(append_block(edit body, bytes))
  }

  omitted = Omissions.of(@drops, sources)
  omitted_block = append_block(edit body, omitted.encode())
  prove every at, block in stored { holds(body, block, @tiles.items[at]) }
  contents = Index { settings: @settings, stored, omissions: omitted_block, entries: @entries }
  index_bytes = contents.encode()

  var header = copy magic.bytes
  header.put_le64(u64(index_bytes.size))
  header.put_le32(crc.crc32(0, index_bytes))
  Packed {
    body: proof_only(body),
    bytes: header + index_bytes + body,
    index: contents,
    dropped_count: omitted.feature_count(),
    tiles: proof_only(@added),
    omitted: proof_only(omitted),
  }
}

// Whether the file is meant to be a map, however damaged the rest of it is.
pub fn has_magic(path: Path) -> Bool { io.open(path).read_exact(0, magic.size) == magic.bytes }

pub data NotAMap {}

// An open map. Only its index is in memory, and a tile is read when it's asked for.
pub type Archive { file: io.File, body_start: Size, pub readonly index: Index }

fn read_checked(file: io.File, start: Size, block: Block) -> List<u8> {
  bytes = file.read_exact(start + block.offset, block.size) else fail Damaged {}
  if crc.crc32(0, bytes) != block.checksum { fail Damaged {} }
  bytes
}

pub fn open(path: Path) -> Archive {
  file = io.open(path)
  file_size = file.size()
  header = file.read_exact(0, header_size) else fail NotAMap {}
  if not header.starts_with(magic) { fail NotAMap {} }
  size = Size.of(header.load_le64(8)) else fail Damaged {}
  body_size = Size.of(file_size - header_size - size) else fail Damaged {}
  bytes = read_checked(file, header_size, Block { offset: 0, size, checksum: header.load_le32(16) })
  Archive { file, body_start: header_size + size, index: index.decode(bytes, body_size) }
}

pub fn Archive.read_tile(self, entry: Entry) -> Tile {
  bytes = read_checked(@file, @body_start, @index.stored[entry.stored])
  tile.decode(bytes, @index.settings.tile_size)
}

pub fn Archive.read_omissions(self) -> Omissions {
  omissions.decode(read_checked(@file, @body_start, @index.omissions))
}
