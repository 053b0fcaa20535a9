// Stores each distinct run of bytes once, and numbers them in the order that they first came.

pub type Pool { pub readonly items: List<List<u8>>, positions: Map<List<u8>, Size> }
  claim every at in 0..@items.size { @positions.get(@items[at]) == at }
  claim every item, at in @positions { at < @items.size and @items[at] == item }
  // Nothing is stored twice.
  claim every a in 0..@items.size {
    every b in 0..a { @items[a] != @items[b] }
  }

pub fn Pool.new() -> Pool { Pool { items: [], positions: Map() } }

// Returns the item's position, and stores it only if it's new.
pub fn Pool.add(edit self, item: [u8]) -> Size {
  claim result < @items.size and @items[result] == item
  claim @items.size >= old @items.size and @items[..old @items.size] == old @items

  if @positions.get(item) is some(at) { return at }
  @positions[copy item] = @items.size
  @items.push(copy item)
  @items.size - 1
}

test "a repeated item gets its first position" {
  var pool = Pool.new()
  expect [pool.add("sea"), pool.add(""), pool.add("sea")] == [0, 1, 0]
  expect pool.items.size == 2
}
