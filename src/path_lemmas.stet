part of heap

// Objects that all reach one another are alive together or dead together.
pub proof fn cycles_die_together(heap: Heap, a: ObjectRef, b: ObjectRef) {
  require heap.leads_to(a, b), heap.leads_to(b, a)
  claim heap.is_reachable(a) == heap.is_reachable(b)

  // A path from a root to either goes on to the other.
  join_paths(heap, null, a, b)
  join_paths(heap, null, b, a)
}

proof fn follow(heap: Heap, start: ObjectRef, source: ObjectRef, object: ObjectRef) {
  require heap.leads_to(start, source), heap.refers_to(source, object)
  claim heap.leads_to(start, object)

  unfold heap.leads_to(start, source)
  unfold heap.leads_to(start, object)
  prove every distance: Distance {
    if heap.is_within(start, source, distance.references) { heap.leads_to(start, object) }
  } by {
    further = Distance { references: max(distance.references, 0) + 1 }
    prove heap.is_within(start, object, further.references)
  }
}

// A set that has the start, and all that its members refer to, has all that the start leads to.
proof fn stays_in(heap: Heap, start: ObjectRef, is_member: fn(ObjectRef) -> Bool) {
  require is_member(start),
    every source: ObjectRef {
      every object: ObjectRef {
        if is_member(source) and heap.refers_to(source, object) { is_member(object) }
      }
    }

  claim every object: ObjectRef {
    if heap.leads_to(start, object) { is_member(object) }
  } by {
    prove every distance: Distance {
      if heap.is_within(start, object, distance.references) { is_member(object) }
    } by {
      stays_in_within(heap, start, is_member, object, distance.references)
    }
  }
}

proof fn stays_in_within(
  heap: Heap,
  start: ObjectRef,
  is_member: fn(ObjectRef) -> Bool,
  end: ObjectRef,
  references: Int,
) {
  require is_member(start),
    every source: ObjectRef {
      every object: ObjectRef {
        if is_member(source) and heap.refers_to(source, object) { is_member(object) }
      }
    }

  require heap.is_within(start, end, references)
  decreases max(references, 0)
  claim is_member(end)

  if end == start { return }
  prove every source: ObjectRef {
    if heap.is_within(start, source, references - 1) { is_member(source) }
  } by {
    stays_in_within(heap, start, is_member, source, references - 1)
  }
}

// All that the start leads to is closed under references.
proof fn follow_all(heap: Heap, start: ObjectRef) {
  claim heap.leads_to(start, start)
  claim every source: ObjectRef {
    every object: ObjectRef {
      if heap.leads_to(start, source) and heap.refers_to(source, object) {
        heap.leads_to(start, object)
      }
    }
  } by {
    follow(heap, start, source, object)
  }
}

proof fn join_paths(heap: Heap, start: ObjectRef, middle: ObjectRef, end: ObjectRef) {
  claim if heap.leads_to(start, middle) and heap.leads_to(middle, end) { heap.leads_to(start, end) }

  follow_all(heap, start)
  if heap.leads_to(start, middle) {
    stays_in(heap, middle, object => heap.leads_to(start, object))
  }
}

// If every object that's reachable in one heap holds the same in another, the same are reachable.
proof fn same_reachable(a: Heap, b: Heap) {
  require every object: ObjectRef {
    if a.is_reachable(object) { a.held_by(object) == b.held_by(object) }
  }

  claim every object: ObjectRef { a.is_reachable(object) == b.is_reachable(object) }

  follow_all(a, null)
  stays_in(a, null, object => a.is_reachable(object) and b.is_reachable(object))
  stays_in(b, null, object => a.is_reachable(object))
}

proof fn explain_deaths(
  a: Heap,
  b: Heap,
  source: ObjectRef,
  loser: ObjectRef,
  target: ObjectRef,
  newborn: ObjectRef?,
) {
  require a.is_sound(), is_relinked(a, b, source, loser, target), a.is_reachable(source)
  require a.is_reachable(target)
    or (newborn == target and source == null and b.held_by(target) == [null, null, null, null])
  claim is_explained_by(a, b, loser, newborn)

  has_live_objects(a)
  follow_all(b, null)
  follow_all(b, loser)

  // Only what was alive, or is new, can be reached from the roots or from the loser.
  prove every holder: ObjectRef {
    every object: ObjectRef {
      if (a.is_reachable(holder) or holder == target) and b.refers_to(holder, object) {
        a.is_reachable(object) or object == target
      }
    }
  } by {
    prove a.refers_to(holder, object) or object == target
  }

  prove loser == null or a.refers_to(source, loser)
  stays_in(b, null, object => a.is_reachable(object) or object == target)
  stays_in(b, loser, object => a.is_reachable(object) or object == target)

  // Every old path is still there, or else its end is, from the loser on.
  prove every holder: ObjectRef {
    every object: ObjectRef {
      if a.is_reachable(holder) and a.refers_to(holder, object) {
        b.refers_to(holder, object) or object == loser
      }
    }
  }

  stays_in(
    a,
    null,
    object => a.is_reachable(object)
      and (b.is_reachable(object) or (loser != null and b.leads_to(loser, object))),
  )
}
