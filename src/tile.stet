// The bytes of one tile: a pool of property keys and values, and then the features. A tile doesn't
// say where it is, so the same bytes can serve in many places.
import ./drawing
import ./features { Feature, Property, Value }
import ./grid { TileSize }
import ./pool { Pool }
import ./wire { Damaged, Reader }

// An entry of the pool is a letter for its type, and then its text.
fn pool_entry(value: Value) -> Text {
  match value {
    :text(text) => "s{text}"
    :number(digits) => "n{digits}"
    :flag(true) => "t"
    :flag(false) => "f"
  }
}

fn read_pool_entry(edit reader: Reader) -> Value {
  entry = reader.text()
  if entry.strip_prefix("s") is some(text) { return :text(text) }
  if entry.strip_prefix("n") is some(digits) { return :number(digits) }
  if entry != "t" and entry != "f" { fail Damaged {} }
  :flag(entry == "t")
}

// The features' points are measured from the tile's corner.
pub fn encode(contents: [Feature]) -> List<u8> {
  var entries = Pool.new(), body = List<u8>()
  wire.put_number(edit body, contents.size)
  for feature in contents {
    wire.put_number(edit body, feature.id)
    wire.put_kind(edit body, feature.kind)
    wire.put_signed(edit body, feature.importance)
    wire.put_number(edit body, feature.properties.size)
    for property in feature.properties {
      wire.put_number(edit body, entries.add(pool_entry(:text(property.key))))
      wire.put_number(edit body, entries.add(pool_entry(property.value)))
    }

    drawing.put(edit body, feature.shape)
  }

  var out = List<u8>()
  wire.put_number(edit out, entries.items.size)
  for entry in entries.items { wire.put_bytes(edit out, entry) }
  out + body
}

pub data Tile { pool: List<Value>, contents: List<Feature> }

fn read_property(edit reader: Reader, entries: [Value]) -> Property {
  some(:text(key)) = entries.get(reader.number()) else fail Damaged {}
  value = entries.get(reader.number()) else fail Damaged {}
  Property { key, value }
}

fn read_feature(edit reader: Reader, entries: [Value], size: TileSize) -> Feature {
  Feature {
    id: reader.number(),
    kind: reader.kind(),
    importance: reader.signed(),
    properties: reader.list(item => read_property(edit item, entries)),
    shape: drawing.read(edit reader, size),
  }
}

pub fn decode(bytes: [u8], size: TileSize) -> Tile {
  wire.read_all(bytes, reader => {
    entries = reader.list(read_pool_entry)
    contents = reader.list(item => read_feature(edit item, entries, size))
    Tile { pool: entries, contents }
  })
}
