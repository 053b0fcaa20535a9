// The record of what was dropped from each tile, which is kept in the map file.
import ./features { Feature, Id, Label }
import ./wire { Damaged, Reader }

// A feature is often dropped from many tiles, so its label is kept once.
pub type Omissions { labels: Map<Id, Label>, ids_by_entry: Map<Int, List<Id>> }
  claim every id, label in @labels { label.id == id }

// The ids that are listed for an entry of the index.
pub spec fn Omissions.ids(self, entry: Int) -> [Id] {
  if @ids_by_entry.get(entry) is some(ids) { ids } else { [] }
}

pub fn Omissions.new() -> Omissions { Omissions { labels: Map(), ids_by_entry: Map() } }

// `entry` is a position in the index.
pub fn Omissions.add(edit self, entry: Size, feature: Feature) {
  claim @ids(entry) == (old self).ids(entry) + [feature.id]
  claim every other: Int { other == entry or @ids(other) == (old self).ids(other) }

  if not @labels.has(feature.id) { @labels[feature.id] = feature.label() }
  @ids_by_entry.get_or_insert(entry, []).push(feature.id)
}

// Takes the feature's label afresh, if it's listed.
pub fn Omissions.relabel(edit self, feature: Feature) {
  claim every entry: Int { @ids(entry) == (old self).ids(entry) }

  if @labels.has(feature.id) { @labels[feature.id] = feature.label() }
}

pub fn Omissions.dropped_from(self, entry: Size) -> List<Label> {
  claim result.map(label => label.id) == @ids(entry)

  ids = @ids_by_entry.get(entry) else return []
  ids.map(id => @labels[id])
}

// How many features were dropped from at least one tile.
pub fn Omissions.feature_count(self) -> Size { @labels.size }

pub fn Omissions.encode(self) -> List<u8> {
  var out = List<u8>()
  wire.put_number(edit out, @labels.size)
  for id, label in @labels {
    wire.put_number(edit out, id)
    wire.put_kind(edit out, label.kind)
    wire.put_signed(edit out, label.importance)
    wire.put_bytes(edit out, label.name)
  }

  wire.put_number(edit out, @ids_by_entry.size)
  for entry, ids in @ids_by_entry {
    wire.put_number(edit out, entry)
    wire.put_number(edit out, ids.size)
    for id in ids { wire.put_number(edit out, id) }
  }

  out
}

fn read_label(edit reader: Reader) -> Label {
  Label {
    id: reader.number(),
    kind: reader.kind(),
    importance: reader.signed(),
    name: reader.text(),
  }
}

pub fn decode(bytes: [u8]) -> Omissions {
  wire.read_all(bytes, reader => {
    var found = Omissions.new()
    for label in reader.list(read_label) { found.labels[label.id] = label }

    for _ in 0..reader.number() {
      entry = reader.number()
      ids: List<Id> = reader.list(item => item.number())
      if not ids.all(id => found.labels.has(id)) { fail Damaged {} }
      found.ids_by_entry[entry] = ids
    }

    found
  })
}

test "an id that has no label is refused" {
  expect decode([1, 7, 6, 0, 0, 1, 0, 1, 7]).dropped_from(0)[0].id == 7
  expect decode([1, 7, 6, 0, 0, 1, 0, 1, 8]) fails Damaged {}
}
