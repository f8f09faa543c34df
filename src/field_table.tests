// src/heap.tests compares an object's fields with a Map.
import random

test "an array ends up with a cell for each item, whatever its spacing and order" {
  spacing = each(1, 4, 8)
  var table = FieldTable(), items = List.filled_by(2000, i => i), rng = random.new(1)
  if each(false, true) { rng.shuffle(edit items) }
  for item in items {
    expect table.put(u64(spacing * item), ObjectRef(item + 2)) == null
  }

  expect table.dense == List.filled_by(2000, item => ObjectRef(item + 2)) and table.sparse is none
}

test "fields that are far apart take no room between them" {
  var table = FieldTable()
  for power in 0..64 { _ = table.put(u64(1) << power, ObjectRef(2)) }
  expect table.size == 64 and table.dense.size <= 64 + 8 * 64
}

// For src/memory.tests. A Map keeps the room of its removed entries, and doesn't say how much. So
// this counts it as having all the fields that there were when it was last built.
pub fn footprint(table: FieldTable) -> Int {
  1 + table.dense.size + (table.sparse.map(sparse => max(sparse.size, table.arranged_size)) else 0)
}
