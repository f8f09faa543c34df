part of heap

// An object's count is above 0 exactly when some source gives it a reference.
proof fn find_source(heap: Heap, object: ObjectRef, limit: Int) {
  claim heap.incoming(object, limit) >= 0
  claim (heap.incoming(object, limit) == 0)
    == every source: ObjectRef { heap.given(source, object, limit) == 0 }

  unfold heap.incoming(object, limit)
}

// If only one source gives an object something different, its count changes by just that.
proof fn recount(
  a: Heap,
  b: Heap,
  object: ObjectRef,
  a_limit: Int,
  b_limit: Int,
  source: ObjectRef,
) {
  require every other: ObjectRef {
    other == source or a.given(other, object, a_limit) == b.given(other, object, b_limit)
  }

  claim a.incoming(object, a_limit) - a.given(source, object, a_limit)
    == b.incoming(object, b_limit) - b.given(source, object, b_limit)

  sum_differs_at(
    range_list(0, 1 << 32),
    Int(source),
    each => a.given(ObjectRef(each), object, a_limit),
    each => b.given(ObjectRef(each), object, b_limit),
  )
}

// Supports lead to lower and lower ranks, so they end at a root unless they meet a suspect.
proof fn supports_lead_to_roots(heap: Heap, object: ObjectRef) {
  require heap.has_valid_ranks(), heap.counts_sources_below(any_rank), heap.has(object)
  require every other: ObjectRef {
    if heap.record(other).rank <= heap.record(object).rank { not heap.is_unsupported(other) }
  }

  decreases heap.record(object).rank
  claim heap.is_reachable(object)

  if object == null { return }
  rank = heap.record(object).rank
  prove every source: ObjectRef {
    if heap.given(source, object, rank) != 0 { heap.is_reachable(object) }
  } by {
    supports_lead_to_roots(heap, source)
    follow(heap, null, source, object)
  }
}

proof fn reachable_objects_are_kept(heap: Heap) {
  require heap.has_valid_ranks(),
    heap.counts_sources_below(any_rank),
    heap.refers_to_nothing_swept()
  claim every object: ObjectRef {
    if heap.is_reachable(object) { heap.has(object) }
  }

  prove every source: ObjectRef {
    every object: ObjectRef {
      if heap.has(source) and heap.refers_to(source, object) { heap.has(object) }
    }
  } by {
    find_source(heap, object, any_rank)
  }

  stays_in(heap, null, object => heap.has(object))
}

// Replacing a reference only changes the counts of its loser and its target.
proof fn recount_relinked(
  a: Heap,
  b: Heap,
  source: ObjectRef,
  loser: ObjectRef,
  target: ObjectRef,
) {
  require a.has(source), is_relinked(a, b, source, loser, target)
  require every other: ObjectRef {
    if a.has(other) {
      b.record(other).rank == a.record(other).rank
    } else {
      not b.has(other) or b.held_by(other) == [null, null, null, null]
    }
  }

  claim every object: ObjectRef {
    every limit: Int {
      if object != null {
        b.incoming(object, limit)
          == a.incoming(object, limit)
            + if a.record(source).rank < limit {
              Int(object == target) - Int(object == loser)
            } else {
              0
            }
      }
    }
  } by {
    recount(a, b, object, limit, limit, source)
  }
}

// The counts only depend on the ranks' order.
proof fn recount_reranked(a: Heap, b: Heap) {
  require a.counts_sources_below(any_rank)
  require every object: ObjectRef {
    b.has(object) == a.has(object)
      and (not a.has(object) or b.held_by(object) == a.held_by(object))
      and b.record(object).references == a.record(object).references
      and b.record(object).supports == a.record(object).supports
  }

  require every x: ObjectRef {
    every y: ObjectRef {
      (a.record(x).rank < a.record(y).rank) == (b.record(x).rank < b.record(y).rank)
    }
  }

  claim b.counts_sources_below(any_rank)

  prove every object: ObjectRef {
    b.incoming(object, any_rank) == a.incoming(object, any_rank)
      and b.incoming(object, b.record(object).rank) == a.incoming(object, a.record(object).rank)
  } by {
    recount(a, b, object, a.record(object).rank, b.record(object).rank, null)
  }
}

// With no suspects, the heap has just the objects that a root leads to.
proof fn settled_objects_are_reachable(heap: Heap) {
  require heap.has_valid_ranks(),
    heap.counts_sources_below(any_rank),
    heap.refers_to_nothing_swept()
  require every object: ObjectRef { not heap.is_unsupported(object) }
  claim every object: ObjectRef { heap.is_reachable(object) == heap.has(object) } by {
    reachable_objects_are_kept(heap)
    if heap.has(object) { supports_lead_to_roots(heap, object) }
  }
}

// The counts still hold if the same sources are below the limit, and any new ranks are above it.
proof fn recount_up_to(a: Heap, b: Heap, a_limit: Int, b_limit: Int) {
  require a.counts_sources_below(a_limit), has_same_references(a, b)
  require every object: ObjectRef {
    was = a.record(object)
    now = b.record(object)
    now.references == was.references
      and (dead_rank < was.rank < a_limit) == (dead_rank < now.rank < b_limit)
      and ((now.rank == was.rank and now.supports == was.supports)
        or (was.rank == dead_rank and now.rank >= b_limit and now.supports == now.references))
  }

  claim b.counts_sources_below(b_limit)

  prove every object: ObjectRef {
    b.incoming(object, b_limit) == a.incoming(object, a_limit)
      and if a.has(object) {
        b.incoming(object, min(b_limit, b.record(object).rank))
          == a.incoming(object, min(a_limit, a.record(object).rank))
      }
  } by {
    if a.has(object) {
      recount(
        a,
        b,
        object,
        min(a_limit, a.record(object).rank),
        min(b_limit, b.record(object).rank),
        null,
      )
    }
  }
}

// Putting back the references of the object at the limit raises the limit by one.
proof fn recount_restored(a: Heap, b: Heap, source: ObjectRef) {
  require a.has_valid_ranks(), a.has(source), a.counts_sources_below(a.record(source).rank)
  require is_restored(a, b, a.record(source).rank, a.held_by(source))
  claim b.counts_sources_below(a.record(source).rank + 1)

  rank = a.record(source).rank
  prove every object: ObjectRef {
    b.incoming(object, rank + 1) == a.incoming(object, rank) + a.held_by(source).count_of(object)
      and if a.has(object) and a.record(object).rank <= rank {
        b.incoming(object, a.record(object).rank) == a.incoming(object, a.record(object).rank)
      }
  } by {
    recount(a, b, object, rank, rank + 1, source)
    if a.record(object).rank <= rank {
      recount(a, b, object, a.record(object).rank, a.record(object).rank, source)
    }
  }
}
