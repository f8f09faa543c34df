part of heap

// Moves every dead object to the graveyard. This stamps nothing, because the references that they
// held stopped counting when they died.
pub fn Heap.sweep(edit self, edit graveyard: Graveyard) {
  proved require @is_sound(), graveyard.is_valid()
  claim @is_sound() and @is_settled(), graveyard.is_valid()

  // It keeps exactly the objects that a root leads to, and leaves their references alone.
  claim every object: ObjectRef {
    @has(object) == (old self).is_reachable(object)
      and @is_reachable(object) == (old self).is_reachable(object)
      and if @has(object) { @held_by(object) == (old self).held_by(object) }
  }

  claim every object: ObjectRef {
    if @has(object) { has_same_fields(old self, self, object) }
  }

  // Each object that it takes away is added to the dead once, and no other is.
  claim every object: ObjectRef {
    graveyard.dead.count_of(object)
      == (old graveyard.dead).count_of(object) + Int((old self).has(object) and not @has(object))
  }

  // Each is listed with what it referred to, and the rest of the graveyard is as it was.
  claim (old self).has_graves_in(graveyard, old graveyard)

  spec before = self
  spec earlier = graveyard
  first = graveyard.dead.size
  var searched = 0, from_outside = 0, has_tables = false
  while searched < @suspects.size {
    invariant 0 <= searched <= @suspects.size, not @suspects.has(null)
    invariant has_same_references(before, self)
    invariant @has_valid_ranks(), @counts_sources_below(any_rank)
    invariant every object: ObjectRef {
      if @is_unsupported(object) { @suspects[searched..].has(object) }
    }

    invariant every object: ObjectRef {
      before.has(object) or (not @has(object) and @record(object).references == 0)
    }

    invariant from_outside == @references_to_swept()
    invariant graveyard.is_valid(), before.has_graves_in(graveyard, earlier)
    invariant every object: ObjectRef {
      graveyard.dead[first..].count_of(object) == Int(before.has(object) and not @has(object))
    }

    suspect = @suspects[searched]
    searched += 1
    if suspect.rank == dead_rank or suspect.supports > 0 { continue }
    has_tables |= suspect.keys == in_table
    @take_away(suspect, edit from_outside, edit graveyard.targets)
    graveyard.close_grave(suspect)
  }

  spec searched_heap = self
  @suspects.clear()
  @least_suspect = Int.max_value()
  proof recount_reranked(searched_heap, self)
  if from_outside > 0 {
    @revive(graveyard.dead[first..])
    graveyard.retain_from(first, object => @is_swept(object))
  }

  // Every object that's left has a support, so a root leads to it.
  prove every object: ObjectRef { not @is_unsupported(object) }
  prove @has_valid_fields() and @refers_to_nothing_swept() and @remembers_only_roots()
  proof {
    settled_objects_are_reachable(self)
    same_reachable(self, before)
    reachable_objects_are_kept(before)
  }

  spec swept_heap = self
  if has_tables { @free_tables_of(graveyard.dead[first..]) }
  @size -= graveyard.dead.size - first
  proof {
    recount_reranked(swept_heap, self)
    same_reachable(swept_heap, self)
  }
}

// Takes away an object's references, and lists them. `from_outside` counts the references that are
// left to the objects that have been taken away.
inline fn Heap.take_away(
  edit self,
  suspect: ObjectRef,
  edit from_outside: Int,
  edit targets: List<ObjectRef>,
) {
  proved require @has_valid_ranks(), @counts_sources_below(any_rank), suspect != null, @has(suspect)
  claim @has_valid_ranks(), @counts_sources_below(any_rank), has_same_references(old self, self)
  claim every object: ObjectRef {
    @has(object) == (object != suspect and (old self).has(object))
      and @record(object).references <= (old self).record(object).references
  }

  claim lists_new_suspects(old self, self)
  claim targets == old targets + without_nulls((old self).held_by(suspect))
  claim from_outside - @references_to_swept() == old from_outside - (old self).references_to_swept()

  spec before = self
  object = @objects[suspect]
  suspect.rank = dead_rank
  from_outside += object.references
  spec start = self
  spec listed = targets
  spec held = @held_by(suspect)
  if object.keys == in_table {
    position = Int(object.targets[0])
    for slot in 0..@tables[position].slot_count() {
      invariant are_uncounted(start, self, object.rank, held[..slot])
      invariant targets == listed + without_nulls(held[..slot])

      target = @tables[position].target_at(slot)
      if target != null {
        @uncount_reference(object.rank, target, edit from_outside, edit targets)
      }
    }
  } else {
    // Uncounting nulls takes fewer branches than leaving them out, since the number of fields can't
    // be predicted.
    for lane in 0..4 {
      invariant are_uncounted(start, self, object.rank, held[..lane])
      invariant targets == listed + without_nulls(held[..lane])

      if lane == 2 and object.keys >> 16 == 0 { break }
      @uncount_reference(object.rank, object.targets[lane], edit from_outside, edit targets)
    }
  }

  prove are_uncounted(start, self, object.rank, held)
  prove every other: ObjectRef {
    @incoming(other, any_rank) == before.incoming(other, any_rank) - held.count_of(other)
      and @incoming(other, @record(other).rank)
        == before.incoming(other, @record(other).rank)
          - before.given(suspect, other, @record(other).rank)
  } by {
    recount(before, self, other, any_rank, any_rank, suspect)
    recount(before, self, other, @record(other).rank, @record(other).rank, suspect)
  }
}

inline fn Heap.uncount_reference(
  edit self,
  source_rank: u32,
  target: ObjectRef,
  edit from_outside: Int,
  edit targets: List<ObjectRef>,
) {
  proved require @record(null).rank == null_rank, source_rank > null_rank
  claim are_uncounted(old self, self, source_rank, [target])
  claim targets == old targets + without_nulls([target])
  claim from_outside - @references_to_swept() == old from_outside - (old self).references_to_swept()

  push_if(edit targets, target, target != null)
  edit held = @objects[target]
  held.references -= u32(target != null)
  from_outside -= Int(held.rank == dead_rank)
  was_support = source_rank < held.rank
  held.supports -= u32(was_support)
  push_if(edit @suspects, target, was_support & (held.supports == 0))
}

// This takes no branch on whether it's wanted.
inline fn push_if(edit list: List<ObjectRef>, object: ObjectRef, is_wanted: Bool) {
  claim list == if is_wanted { old list + [object] } else { old list }

  size = list.size + Int(is_wanted)
  list.push(object)
  list.truncate(size)
}

// Ranks the survivors by their distance from the ways in. If we followed one way in at a time, a
// doubly linked queue could end up hanging from its newest item, and be swept again for each one.
fn Heap.revive(edit self, swept: [ObjectRef]) {
  proved require @has_valid_ranks(), @counts_sources_below(any_rank), @suspects.size == 0
  proved require every object: ObjectRef {
    not @is_unsupported(object)
      and if @has(object) {
        swept.count_of(object) == 0
      } else {
        swept.count_of(object) == 1
          or (swept.count_of(object) == 0 and @record(object).references == 0)
      }
  }

  claim @has_valid_ranks(), @counts_sources_below(any_rank), @refers_to_nothing_swept()
  claim has_same_references(old self, self),
    @suspects.size == 0,
    @least_suspect == old @least_suspect
  claim every object: ObjectRef {
    not @is_unsupported(object) and if (old self).has(object) { @has(object) }
  }

  spec before = self
  if @last_rank + swept.size > @rank_limit { @renumber() }
  spec start = self
  spec first_rank = @last_rank + 1
  proof recount_up_to(self, self, any_rank, first_rank)
  for done, object in swept {
    invariant @is_reviving(start, first_rank), @counts_sources_below(first_rank)
    invariant every other: ObjectRef {
      if swept[done..].count_of(other) > 0 {
        not @has(other)
      } else {
        @has(other) or @record(other).references == 0
      }
    }

    spec last = self
    if object.references > 0 { @rank_last(object) }
    proof recount_up_to(last, self, first_rank, first_rank)
  }

  var searched = 0, restored = 0
  while searched < @suspects.size {
    invariant @is_reviving(start, first_rank), @counts_sources_below(first_rank + searched)

    restored += @put_back(@suspects[searched], proof_only(start), proof_only(first_rank))
    searched += 1
  }

  spec revived = self
  @wasted_work += searched + restored
  @suspects.clear()
  proof recount_up_to(revived, self, first_rank + searched, any_rank)
}

// Counts a revived object's references again, and returns how many it has.
inline fn Heap.put_back(
  edit self,
  source: ObjectRef,
  start: ProofOnly<Heap>,
  first_rank: ProofOnly<Int>,
) -> Int {
  proved require source != null, @has(source), @counts_sources_below(@record(source).rank)
  proved require @is_reviving(start, first_rank), @refers_to_nothing_swept()
  claim @counts_sources_below((old self).record(source).rank + 1)
  claim @is_reviving(start, first_rank),
    @refers_to_nothing_swept(),
    @suspects.size >= old @suspects.size

  spec before = self
  object = @objects[source]
  var count = 0
  for slot in 0..object.slot_count(@tables) {
    invariant @is_reviving(start, first_rank), @suspects.size >= before.suspects.size
    invariant is_restored(before, self, object.rank, before.held_by(source)[..slot])

    target = object.target_at(slot, @tables)
    if target == null { continue }
    count += 1
    @objects[target].add_reference(object.rank)
    if @is_swept(target) { @rank_last(target) }
  }

  proof recount_restored(before, self, source)
  count
}

inline fn Object.slot_count(self, tables: [FieldTable]) -> Int {
  claim result == @held(tables).size

  if @keys == in_table { tables[Int(@targets[0])].slot_count() } else { @targets.size }
}

inline fn Object.target_at(self, slot: Int, tables: [FieldTable]) -> ObjectRef {
  claim 0 <= slot < @held(tables).size and result == @held(tables)[slot]

  if @keys == in_table { tables[Int(@targets[0])].target_at(slot) } else { @targets[slot] }
}

// The list of suspects is empty while we revive, so it serves as the queue.
inline fn Heap.rank_last(edit self, survivor: ObjectRef) {
  @last_rank += 1
  survivor.rank = u32(@last_rank)
  survivor.supports = survivor.references
  @suspects.push(survivor)
}

fn Heap.free_tables_of(edit self, dead: [ObjectRef]) {
  proved require @has_valid_fields(), every object in dead { object != null and not @has(object) }
  claim @has_valid_fields(), only_fields_differ(old self, self)
  claim every object: ObjectRef {
    if @has(object) {
      @held_by(object) == (old self).held_by(object) and has_same_fields(old self, self, object)
    }
  }

  for object in dead {
    if object.keys != in_table { continue }
    position = Int(object.targets[0])
    @objects[object] = Object { ..@objects[object], keys: 0, targets: [null; 4] }
    @size -= @tables[position].size
    @tables[position].clear()
    @free_tables.push(position)
  }
}
