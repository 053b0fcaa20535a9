// The record of what was dropped from each tile, which is kept in the map file.
import ./features { Id, Label }
import ./schedule { Source }
import ./wire { Damaged, Reader }

// The ids that were dropped from each entry of the index, by that entry's position.
pub type Drops { by_entry: Map<Int, List<Id>> }

pub spec fn Drops.ids(self, entry: Int) -> [Id] {
  if @by_entry.get(entry) is some(ids) { ids } else { [] }
}

pub fn Drops.new() -> Drops { Drops { by_entry: Map() } }

pub fn Drops.add(edit self, entry: Size, id: Id) {
  claim @ids(entry) == (old self).ids(entry) + [id]
  claim every other: Int { other == entry or @ids(other) == (old self).ids(other) }

  @by_entry.get_or_insert(entry, []).push(id)
}

// A feature is often dropped from many tiles, so its label is kept once.
pub type Omissions { labels: Map<Id, Label>, pub readonly drops: Drops }
  claim every id, label in @labels { label.id == id }

// A label comes from its source, since the part that was dropped may have had its name held back.
// The file lists the labels in the order that their features were first dropped.
pub fn Omissions.of(take drops: Drops, sources: [Source]) -> Omissions {
  claim every entry: Int { result.drops.ids(entry) == (old drops).ids(entry) }

  var dropped = Set<Id>()
  for _, ids in drops.by_entry { dropped.extend(ids) }
  var found = sources.filter_map(source => {
    (try dropped.position(source.feature.id), source.feature.label())
  })

  found.sort_by_int(((position, _)) => position)
  var labels = Map<Id, Label>()
  labels.reserve(found.size)
  for (_, label) in take found { labels[label.id] = label }
  Omissions { labels, drops }
}

pub fn Omissions.dropped_from(self, entry: Size) -> List<Label> {
  claim result.map(label => label.id) == @drops.ids(entry)

  ids = @drops.by_entry.get(entry) else return []
  ids.map(id => @labels[id])
}

// How many features were dropped from at least one tile.
pub fn Omissions.feature_count(self) -> Size { @labels.size }

pub fn Omissions.encode(self) -> List<u8> {
  var out = List<u8>()
  wire.put_number(edit out, @labels.size)
  for id, label in @labels {
    wire.put_number(edit out, id)
    wire.put_kind(edit out, label.kind)
    wire.put_signed(edit out, label.importance)
    wire.put_bytes(edit out, label.name)
  }

  wire.put_number(edit out, @drops.by_entry.size)
  for entry, ids in @drops.by_entry {
    wire.put_number(edit out, entry)
    wire.put_number(edit out, ids.size)
    for id in ids { wire.put_number(edit out, id) }
  }

  out
}

fn read_label(edit reader: Reader) -> Label {
  Label {
    id: reader.number(),
    kind: reader.kind(),
    importance: reader.signed(),
    name: reader.text(),
  }
}

pub fn decode(bytes: [u8]) -> Omissions {
  wire.read_all(bytes, reader => {
    var found = Omissions { labels: Map(), drops: Drops.new() }
    for label in reader.list(read_label) { found.labels[label.id] = label }

    for _ in 0..reader.number() {
      entry = reader.number()
      ids: List<Id> = reader.list(item => item.number())
      if not ids.all(id => found.labels.has(id)) { fail Damaged {} }
      found.drops.by_entry[entry] = ids
    }

    found
  })
}

test "an id that has no label is refused" {
  expect decode([1, 7, 6, 0, 0, 1, 0, 1, 7]).dropped_from(0)[0].id == 7
  expect decode([1, 7, 6, 0, 0, 1, 0, 1, 8]) fails Damaged {}
}
