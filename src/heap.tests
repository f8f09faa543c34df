import random

// Makes an object in a root of its own.
fn Heap.add(edit self, place: Int) -> ObjectRef {
  @grow_to(first_object + place + 1)
  _ = @allocate(u64(place), ObjectRef(first_object + place))
  ObjectRef(first_object + place)
}

test "an object's fields agree with a Map, in its record or in a table" (seed: u64) {
  var rng = random.new(seed), heap = Heap(), plain = Map<FieldId, ObjectRef>()
  targets = List.filled_by(4, place => heap.add(place)) + [null]
  var ids: List<FieldId> = [
    0,
    1,
    127,
    128,
    252,
    253,
    254,
    255,
    256,
    1000,
    4096,
    1 << 32,
    u64.max_value(),
  ]
  ids.append(List.filled_by(30, i => u64(8 * i)))
  rng.shuffle(edit ids)
  count = rng.between(1, if rng.chance(0.5) { 5 } else { ids.size })
  for _ in 0..200 {
    id = ids[rng.below(count)]
    target = targets[rng.below(targets.size)]
    expect heap.store(targets[0], id, target) == (plain.put(id, target) else null)
  }

  var listed = Map<FieldId, ObjectRef>()
  heap.each_field(targets[0], (id, target) => { listed[id] = target })
  plain.retain((_, target) => target != null)
  expect listed == plain
}

test "a dead object's table is used again, and nothing of it is left" {
  var heap = Heap(), graveyard = Graveyard {}
  for _ in 0..2 {
    array = heap.add(0)
    for i in 0..100 { expect heap.store(array, u64(8 * i), array) == null }
    _ = heap.set_root(0, null)
    heap.sweep(edit graveyard)
    expect heap.size == 0 and heap.tables.size == 1
  }
}

test "a live array that's been cleared gives back its room" {
  var heap = Heap()
  array = heap.add(0)
  for target in [array, null] {
    for i in 0..10_000 { _ = heap.store(array, u64(8 * i), target) }
  }

  expect footprint(heap) < 200
}

// A sweep walks all of an object's room, but is only charged for its references. So this bounds the
// time that sweeps can waste, as well as the memory.
test "the heap's room follows the references that it has now, whatever it once had" (seed: u64) {
  var rng = random.new(seed), heap = Heap(), references = Set<(ObjectRef, FieldId)>()
  owners = List.filled_by(rng.between(1, 3), place => heap.add(place))
  spacing = [1, 4, 8, 64, 4096][rng.below(5)]
  var ids = List.filled_by(rng.between(1, 1000), i => u64(spacing * i))
  for _ in 0..8 {
    owner = owners[rng.below(owners.size)]
    target = if rng.chance(0.5) { owner } else { null }
    if rng.chance(0.3) { rng.shuffle(edit ids) } else { ids.reverse() }
    for id in ids[rng.below(min(ids.size, 20))..] {
      _ = heap.store(owner, id, target)
      if target == null { references.swap_remove((owner, id)) } else { references.add((owner, id)) }
      expect footprint(heap) <= 200 * owners.size + 20 * references.size
    }
  }
}

test "a queue costs little to sweep, even when its links have been ranked the wrong way" {
  var heap = Heap(), graveyard = Graveyard {}, tail = heap.add(0)
  queue = heap.add(1)
  _ = heap.store(queue, 0, tail)
  _ = heap.set_root(0, null)
  for place in 2..1000 {
    item = heap.add(place)
    for (owner, field, target) in [(tail, 0, item), (item, 1, tail), (queue, 1, item)] {
      _ = heap.store(owner, u64(field), target)
    }

    expect heap.set_root(u64(place), null) == item
    tail = item
    if place > 500 { heap.sweep(edit graveyard) }
  }

  // The first sweeps revive 500 items, then 250 and so on, and each later one revives two. An item
  // and its references count as three.
  expect graveyard.dead.is_empty() and heap.wasted_work <= 3 * (1000 + 2 * 500)
}

// For src/memory.tests.
pub fn footprint(heap: Heap) -> Int {
  tables = heap.tables.sum(table => field_table.footprint(table)) + heap.free_tables.size
  heap.objects.size + tables + heap.large_roots.size + heap.suspects.size
}
