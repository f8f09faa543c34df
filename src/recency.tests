import random

pub fn newest_first(recency: Recency) -> List<FieldRef> {
  var fields = List<FieldRef>(), next = recency.newest
  while next is some(field) {
    fields.push(field)
    next = recency.older_than(field)
  }

  fields
}

test "the order agrees with a plain list" (seed: u64) {
  var rng = random.new(seed), recency = Recency(), plain = List<FieldRef>()
  size = rng.between(1, 12)
  for _ in 0..100 {
    field = FieldRef(rng.below(size))
    if plain.find(field) is some(at) {
      recency.remove(field)
      plain.remove(at)
    } else {
      recency.add(field)
      plain.insert(0, field)
    }

    expect newest_first(recency) == plain
  }
}

// For src/memory.tests.
pub fn footprint(recency: Recency) -> Int { recency.neighbors.items.size }
