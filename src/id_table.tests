import random

test "the table agrees with a Map" (seed: u64) {
  var rng = random.new(seed), table = IdTable(), plain = Map<u64, ObjectRef>()
  var in_use = List<ObjectRef>(), free = List<ObjectRef>()

  // Half the time, every id belongs near the end of the table, so that buckets overflow and wrap.
  least_hash: u64 = if rng.chance(0.5) { 0xf000_0000_0000_0000 } else { 0 }
  ids = List.filled_by(2000, i => u64(16 * i)).filter(id => hash(id) >= least_hash)
  for _ in 0..600 {
    id = ids[rng.below(100)]
    expect table.find(id) == plain.get(id)
    if in_use.is_empty() or rng.chance(0.6) {
      object = free.pop() else ObjectRef(in_use.size)
      in_use.push(object)
      table.ids.items.grow_to(in_use.size, 0)
      table.ids[object] = id
      table.reserve(1)
      expect table.put(id, object) == plain.put(id, object)
    } else {
      object = in_use.swap_remove(rng.below(in_use.size))
      free.push(object)
      table.remove(object)
      plain.retain((_, holder) => holder != object)
    }

    expect table.size == plain.size
  }

  for object in in_use { table.remove(object) }
  expect table.buckets.all(bucket => bucket.bytes == [0; 16])
}

// For src/memory.tests.
pub fn footprint(table: IdTable) -> Int { width * table.buckets.size + table.ids.items.size }
