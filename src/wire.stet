// The numbers, texts and lists that tiles and map files are made of. FORMAT.md has the layout.
import cursor { Cursor }
import leb128
import ./features { Kind }

pub data Damaged {}

pub fn put_number(edit out: List<u8>, number: Int) {
  require number >= 0

  leb128.put(edit out, u64(number))
}

pub fn put_signed(edit out: List<u8>, number: Int) { leb128.put_zigzag(edit out, number) }
pub fn put_bytes(edit out: List<u8>, bytes: [u8]) { cursor.put_length_prefixed(edit out, bytes) }
pub fn put_kind(edit out: List<u8>, kind: Kind) { put_number(edit out, Int(kind)) }

pub type Reader { input: Cursor }

// Reads a value that has to take up all of the bytes.
pub fn read_all<T>(bytes: [u8], read: fn(edit Reader) -> T fails Damaged) -> T {
  var reader = Reader { input: cursor.new(bytes) }
  value = read(edit reader)
  if not reader.input.is_at_end() { fail Damaged {} }
  value
}

pub fn Reader.number(edit self) -> Int {
  claim if succeeds { result >= 0 }

  number = @input.varint() catch _ { fail Damaged {} }
  Int.of(number) else fail Damaged {}
}

pub fn Reader.signed(edit self) -> Int {
  @input.zigzag_varint() catch _ { fail Damaged {} }
}

pub fn Reader.text(edit self) -> Text {
  bytes = @input.length_prefixed() catch _ { fail Damaged {} }
  bytes.utf8() else fail Damaged {}
}

pub fn Reader.kind(edit self) -> Kind { Kind.all.get(@number()) else fail Damaged {} }

// Nothing is reserved for the count, which may be damaged.
pub fn Reader.list<T>(edit self, read_item: fn(edit Reader) -> T fails Damaged) -> List<T> {
  var items = List<T>()
  for _ in 0..@number() { items.push(read_item(edit self)) }
  items
}
