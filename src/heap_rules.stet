part of heap

// What the heap's claims mean. The roots count as the fields of null, whose rank is the lowest.

// What an object's fields hold, with some nulls.
pub spec fn Heap.held_by(self, object: ObjectRef) -> [ObjectRef] {
  if object == null { return @roots + @large_roots.values() }
  @record(object).held(@tables)
}

spec fn Object.held(self, tables: [FieldTable]) -> [ObjectRef] {
  if @keys != in_table { return @targets }
  if Int(@targets[0]) < tables.size { tables[Int(@targets[0])].targets() } else { [] }
}

pub spec fn Heap.field(self, owner: ObjectRef, id: FieldId) -> ObjectRef {
  object = @record(owner)
  if object.keys != in_table { return own_field(object.keys, object.targets, id) }
  if Int(object.targets[0]) < @tables.size { @tables[Int(object.targets[0])].get(id) } else { null }
}

spec fn own_field(keys: u32, targets: [ObjectRef; 4], id: FieldId) -> ObjectRef {
  if id >= small_fields { return null }
  if key_at(keys, 0) == id + 1 { return targets[0] }
  if key_at(keys, 1) == id + 1 { return targets[1] }
  if key_at(keys, 2) == id + 1 { return targets[2] }
  if key_at(keys, 3) == id + 1 { targets[3] } else { null }
}

spec fn key_at(keys: u32, lane: Int) -> u8 {
  require 0 <= lane < 4

  u8.wrap(keys >> (8 * lane))
}

// The unused lanes come last, and no field has two.
spec fn are_valid_keys(keys: u32) -> Bool {
  every lane in 0..4 {
    key_at(keys, lane) <= small_fields and every earlier in 0..4 {
      if earlier < lane and key_at(keys, lane) != 0 {
        key_at(keys, earlier) != 0 and key_at(keys, earlier) != key_at(keys, lane)
      }
    }
  }
}

pub spec fn Heap.root(self, id: RootId) -> ObjectRef {
  if id < small_roots { @roots[Int(id)] } else { @large_roots.get(id) else null }
}

// Says that each of an object's fields holds what it did, or for null, that each root does.
pub spec fn has_same_fields(before: Heap, after: Heap, object: ObjectRef) -> Bool {
  every id: u64 {
    if object == null {
      after.root(id) == before.root(id)
    } else {
      after.field(object, id) == before.field(object, id)
    }
  }
}

// Says that one of the source's references was replaced, and that no other object's changed.
pub spec fn is_relinked(
  before: Heap,
  after: Heap,
  source: ObjectRef,
  loser: ObjectRef,
  target: ObjectRef,
) -> Bool {
  is_replaced(before.held_by(source), after.held_by(source), loser, target)
    and every other: ObjectRef {
      if other != source and before.has(other) {
        after.held_by(other) == before.held_by(other) and has_same_fields(before, after, other)
      }
    }
}

spec fn Heap.record(self, object: ObjectRef) -> Object {
  if Int(object) < @objects.size { @objects[object] } else { Object {} }
}

spec data Distance { references: Int }

// Says that a root leads to the object. It counts null as reachable.
pub spec fn Heap.is_reachable(self, object: ObjectRef) -> Bool { @leads_to(null, object) }

// Says that a chain of references, which may be empty, goes from the start to the object.
pub spec fn Heap.leads_to(self, start: ObjectRef, object: ObjectRef) -> Bool {
  opaque
  any distance: Distance { @is_within(start, object, distance.references) }
}

spec fn Heap.is_within(self, start: ObjectRef, object: ObjectRef, references: Int) -> Bool {
  decreases max(references, 0)

  object == start
    or (references > 0 and any source: ObjectRef {
      @refers_to(source, object) and @is_within(start, source, references - 1)
    })
}

spec fn Heap.refers_to(self, source: ObjectRef, object: ObjectRef) -> Bool {
  object != null and @held_by(source).count_of(object) > 0
}

// What the Merlin method rests on. The objects that an event kills are exactly those that its loser
// leads to, and that no root does. It brings nothing to life but a new object.
pub spec fn is_explained_by(
  before: Heap,
  after: Heap,
  loser: ObjectRef,
  newborn: ObjectRef?,
) -> Bool {
  every object: ObjectRef {
    if after.is_reachable(object) {
      before.is_reachable(object) or newborn == object
    } else {
      before.is_reachable(object) == (loser != null and after.leads_to(loser, object))
    }
  }
}

// Says that the object hasn't been swept away. It may be dead all the same.
pub spec fn Heap.has(self, object: ObjectRef) -> Bool { @record(object).rank != dead_rank }

// This holds between any two calls of the heap's public methods.
pub spec fn Heap.is_sound(self) -> Bool {
  @has_valid_fields()
    and @has_valid_ranks()
    and @counts_sources_below(any_rank)
    and @refers_to_nothing_swept()
    and @lists_suspects()
    and @remembers_only_roots()
}

// This holds just after a sweep.
pub spec fn Heap.is_settled(self) -> Bool { @least_suspect == Int.max_value() }

// Each table belongs to one object at most, and a free one to none.
spec fn Heap.has_valid_fields(self) -> Bool {
  (every object: ObjectRef {
    if @record(object).keys == in_table {
      Int(@record(object).targets[0]) < @tables.size
        and @free_tables.count_of(Int(@record(object).targets[0])) == 0
    }
  })
    and (every a: ObjectRef {
      every b: ObjectRef {
        if a != b and @record(a).keys == in_table and @record(b).keys == in_table {
          @record(a).targets[0] != @record(b).targets[0]
        }
      }
    })
    and (every position in @free_tables {
      0 <= position < @tables.size
        and @tables[position].is_empty()
        and @free_tables.count_of(position) == 1
    })
}

// No two objects have the same rank.
spec fn Heap.has_valid_ranks(self) -> Bool {
  @objects.size <= 1 << 32
    and @record(null).rank == null_rank
    and (every object: ObjectRef { @record(object).rank <= @last_rank })
    and every a: ObjectRef {
      every b: ObjectRef {
        if a != b and @has(a) { @record(a).rank != @record(b).rank }
      }
    }
}

const any_rank = 1 << 32

// Each object's counts are right, if only the references from ranks below the limit are counted.
spec fn Heap.counts_sources_below(self, limit: Int) -> Bool {
  every object: ObjectRef {
    if object != null {
      @record(object).references == @incoming(object, limit)
        and if @has(object) {
          @record(object).supports == @incoming(object, min(limit, @record(object).rank))
        }
    }
  }
}

// How many references an object has from the ranks below a limit.
spec fn Heap.incoming(self, object: ObjectRef, limit: Int) -> Int {
  opaque
  range_list(0, 1 << 32).sum(source => @given(ObjectRef(source), object, limit))
}

spec fn Heap.given(self, source: ObjectRef, object: ObjectRef, limit: Int) -> Int {
  if dead_rank < @record(source).rank < limit { @held_by(source).count_of(object) } else { 0 }
}

spec fn Heap.refers_to_nothing_swept(self) -> Bool {
  every object: ObjectRef { @has(object) or @record(object).references == 0 }
}

spec fn Heap.is_unsupported(self, object: ObjectRef) -> Bool {
  object != null and @has(object) and @record(object).supports == 0
}

spec fn Heap.lists_suspects(self) -> Bool {
  not @suspects.has(null) and every object: ObjectRef {
    if @is_unsupported(object) {
      @suspects.has(object) and @record(object).rank >= @least_suspect
    }
  }
}

spec fn Heap.remembers_only_roots(self) -> Bool {
  every object: ObjectRef {
    if object != null and @rooted[Int(object) % rooted_size] == object { @refers_to(null, object) }
  }
}

// Says that one of the owner's fields went from the loser to the target, and that the rest stayed.
pub spec fn is_field_set(
  before: Heap,
  after: Heap,
  owner: ObjectRef,
  id: FieldId,
  loser: ObjectRef,
  target: ObjectRef,
) -> Bool {
  before.field(owner, id) == loser and every other: FieldId {
    after.field(owner, other) == if other == id { target } else { before.field(owner, other) }
  }
}

// Says the same of a root.
pub spec fn is_root_set(
  before: Heap,
  after: Heap,
  id: RootId,
  loser: ObjectRef,
  target: ObjectRef,
) -> Bool {
  before.root(id) == loser and every other: RootId {
    after.root(other) == if other == id { target } else { before.root(other) }
  }
}

spec fn only_fields_differ(a: Heap, b: Heap) -> Bool {
  identical(b, Heap {
    ..a,
    objects: b.objects,
    tables: b.tables,
    free_tables: b.free_tables,
    size: b.size,
  })
    and b.objects.size == a.objects.size
    and every object: ObjectRef {
      b.record(object).rank == a.record(object).rank
        and b.record(object).references == a.record(object).references
        and b.record(object).supports == a.record(object).supports
    }
}

spec fn has_same_references(a: Heap, b: Heap) -> Bool {
  identical(b.tables, a.tables)
    and b.free_tables == a.free_tables
    and b.roots == a.roots
    and identical(b.large_roots, a.large_roots)
    and b.rooted == a.rooted
    and b.objects.size == a.objects.size
    and every object: ObjectRef {
      b.record(object).keys == a.record(object).keys
        and b.record(object).targets == a.record(object).targets
    }
}

spec fn only_ranks_differ(a: Heap, b: Heap) -> Bool {
  has_same_references(a, b) and every object: ObjectRef {
    b.record(object).references == a.record(object).references
      and b.record(object).supports == a.record(object).supports
  }
}

// Says that a graveyard is an earlier one with some of the heap's objects added, each with what it
// refers to.
pub spec fn Heap.has_graves_in(self, graveyard: Graveyard, earlier: Graveyard) -> Bool {
  graveyard.starts_like(earlier, earlier.dead.size)
    and graveyard.stamps == earlier.stamps
    and every position in earlier.dead.size..graveyard.dead.size {
      graveyard.targets_of(position) == without_nulls(@held_by(graveyard.dead[position]))
    }
}

spec fn without_nulls(objects: [ObjectRef]) -> [ObjectRef] {
  objects.filter(object => object != null)
}

spec fn Heap.references_to_swept(self) -> Int {
  @objects.sum(object => if object.rank == dead_rank { Int(object.references) } else { 0 })
}

// Says that every object that has lost its last support has been added to the suspects.
spec fn lists_new_suspects(a: Heap, b: Heap) -> Bool {
  a.suspects.size <= b.suspects.size
    and b.suspects[..a.suspects.size] == a.suspects
    and not b.suspects[a.suspects.size..].has(null)
    and every object: ObjectRef {
      if b.is_unsupported(object) and not a.is_unsupported(object) {
        b.suspects[a.suspects.size..].has(object)
      }
    }
}

// Says that references to these targets, from an object of this rank, are no longer counted.
spec fn are_uncounted(a: Heap, b: Heap, rank: Int, targets: [ObjectRef]) -> Bool {
  has_same_references(a, b)
    and lists_new_suspects(a, b)
    and b.last_rank == a.last_rank
    and every object: ObjectRef {
      was = a.record(object)
      now = b.record(object)
      lost = if object == null { 0 } else { targets.count_of(object) }
      now.rank == was.rank
        and now.references == was.references - lost
        and now.supports == was.supports - if rank < was.rank { lost } else { 0 }
    }
}

// The objects that have been revived so far are queued in the order of their ranks.
spec fn Heap.is_reviving(self, start: Heap, first_rank: Int) -> Bool {
  @has_valid_ranks()
    and has_same_references(start, self)
    and @least_suspect == start.least_suspect
    and first_rank > null_rank
    and @last_rank == first_rank + @suspects.size - 1
    and (every i, object in @suspects { @record(object).rank == first_rank + i })
    and every object: ObjectRef {
      not @is_unsupported(object) and if start.has(object) { @has(object) }
    }
}

// Says that references to these targets, from an object of this rank, are counted again, and that
// those which had been swept have new ranks.
spec fn is_restored(a: Heap, b: Heap, rank: Int, targets: [ObjectRef]) -> Bool {
  has_same_references(a, b) and a.last_rank <= b.last_rank and every object: ObjectRef {
    was = a.record(object)
    now = b.record(object)
    gained = if object == null { 0 } else { targets.count_of(object) }
    now.references == was.references + gained
      and if was.rank != dead_rank {
        now.rank == was.rank
          and now.supports == was.supports + if rank < was.rank { gained } else { 0 }
      } else if gained == 0 {
        now.rank == dead_rank
      } else {
        now.rank > a.last_rank and now.supports == now.references
      }
  }
}

// Says that the same objects are reachable in both, and hold the same.
pub spec fn has_same_live_objects(a: Heap, b: Heap) -> Bool {
  every object: ObjectRef {
    b.is_reachable(object) == a.is_reachable(object)
      and if a.is_reachable(object) { b.held_by(object) == a.held_by(object) }
  }
}

// No object that a root leads to has been swept away.
pub proof fn has_live_objects(heap: Heap) {
  require heap.is_sound()
  claim every object: ObjectRef {
    if heap.is_reachable(object) { heap.has(object) }
  }

  reachable_objects_are_kept(heap)
}
