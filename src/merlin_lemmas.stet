part of merlin

// Dead objects that reach one another are dated by the same stamp.
pub proof fn cycles_share_a_stamp(graveyard: Graveyard, a: Int, b: Int) {
  require graveyard.lists_each_once(), 0 <= a < graveyard.dead.size, 0 <= b < graveyard.dead.size
  require graveyard.leads_to(graveyard.dead[a], b), graveyard.leads_to(graveyard.dead[b], a)
  claim graveyard.last_stamp(a) == graveyard.last_stamp(b)

  // Neither is dated before the other.
  outlives(graveyard, a, b)
  outlives(graveyard, b, a)
}

// Says that the objects which have been dated since `before` are those at the positions that were
// found, that the start leads to them, and that the first few refer to none that's undated.
spec fn is_search(
  graveyard: Graveyard,
  start: ObjectRef,
  before: Origins,
  now: Origins,
  found: [u32],
  searched: Int,
) -> Bool {
  0 <= searched <= found.size
    and now.grave_of(start) == 0
    and now.undated_count() == before.undated_count() - found.size
    and (every object: ObjectRef {
      now.grave_of(object) == 0 or now.grave_of(object) == before.grave_of(object)
    })
    and (every position: u32 {
      found.count_of(position) == Int(
        position < graveyard.dead.size
          and now.grave_of(graveyard.dead[position]) == 0
          and before.grave_of(graveyard.dead[position]) == position + 1
      )
    })
    and (every position in found {
      position < graveyard.dead.size and graveyard.leads_to(start, position)
    })
    and every i in 0..searched {
      every target in graveyard.targets_of(found[i]) { now.grave_of(target) == 0 }
    }
}

// The queue has the positions that have been searched, and then the graves of the rest.
spec fn is_queue(queue: [u32], found: [u32], searched: Int) -> Bool {
  searched <= found.size <= queue.size
    and every i, position in found { queue[i] == position + Int(i >= searched) }
}

// All that the start leads to is closed under references.
proof fn follow_all(graveyard: Graveyard, start: ObjectRef) {
  claim every position, object in graveyard.dead {
    object != start or graveyard.leads_to(start, position)
  } by {
    unfold graveyard.leads_to(start, position)
    prove object != start
      or graveyard.is_within(start, position, Distance { references: 0 }.references)
  }

  claim every source in 0..graveyard.dead.size {
    every position, object in graveyard.dead {
      if graveyard.leads_to(start, source) and graveyard.targets_of(source).has(object) {
        graveyard.leads_to(start, position)
      }
    }
  } by {
    unfold graveyard.leads_to(start, source)
    unfold graveyard.leads_to(start, position)
    prove every distance: Distance {
      if graveyard.is_within(start, source, distance.references) {
        graveyard.leads_to(start, position)
      }
    } by {
      further = Distance { references: max(distance.references, 0) + 1 }
      prove graveyard.is_within(start, position, further.references)
    }
  }
}

// Says that a set of positions has the start, if that's dead, and all that its members refer to.
spec fn is_closed(graveyard: Graveyard, start: ObjectRef, members: [Bool]) -> Bool {
  members.size == graveyard.dead.size and every position, object in graveyard.dead {
    members[position]
      or (object != start and every source in 0..members.size {
        not (members[source] and graveyard.targets_of(source).has(object))
      })
  }
}

// Such a set has all that the start leads to.
proof fn stays_in(graveyard: Graveyard, start: ObjectRef, members: [Bool]) {
  require is_closed(graveyard, start, members)
  claim every position in 0..members.size {
    if graveyard.leads_to(start, position) { members[position] }
  } by {
    prove every distance: Distance {
      if graveyard.is_within(start, position, distance.references) { members[position] }
    } by {
      stays_in_within(graveyard, start, members, position, distance.references)
    }
  }
}

proof fn stays_in_within(
  graveyard: Graveyard,
  start: ObjectRef,
  members: [Bool],
  end: Int,
  references: Int,
) {
  require is_closed(graveyard, start, members), graveyard.is_within(start, end, references)
  decreases max(references, 0)
  claim members[end]

  if graveyard.dead[end] == start { return }
  prove every source in 0..members.size {
    if graveyard.is_within(start, source, references - 1) { members[source] }
  } by {
    stays_in_within(graveyard, start, members, source, references - 1)
  }
}

// An object is dated no earlier than any dead object that leads to it.
proof fn outlives(graveyard: Graveyard, holder: Int, held: Int) {
  require 0 <= holder < graveyard.dead.size, 0 <= held < graveyard.dead.size
  require graveyard.lists_each_once()
  require graveyard.leads_to(graveyard.dead[holder], held)
  claim graveyard.last_stamp(held) >= graveyard.last_stamp(holder)

  if graveyard.last_stamp(holder) == -1 { return }
  start = graveyard.stamps[graveyard.last_stamp(holder)].object
  follow_all(graveyard, start)
  members = range_list(0, graveyard.dead.size).map(position => graveyard.leads_to(start, position))
  stays_in(graveyard, graveyard.dead[holder], members)
}

// A search that has ended has found all that its stamp is the latest to lead to.
proof fn dates_nothing_more(
  graveyard: Graveyard,
  stamp: Int,
  before: Origins,
  now: Origins,
  found: [u32],
) {
  require 0 <= stamp < graveyard.stamps.size, graveyard.is_dated_from(stamp + 1, before)
  require is_search(graveyard, graveyard.stamps[stamp].object, before, now, found, found.size)
  claim graveyard.is_dated_from(stamp, now)
  claim every position: u32 {
    found.count_of(position)
      == Int(position < graveyard.dead.size and graveyard.last_stamp(position) == stamp)
  }

  start = graveyard.stamps[stamp].object

  prove every source, holder in graveyard.dead {
    every object in graveyard.dead {
      if now.grave_of(holder) == 0 and graveyard.targets_of(source).has(object) {
        now.grave_of(object) == 0
      }
    }
  } by {
    if graveyard.last_stamp(source) > stamp {
      follow_all(graveyard, graveyard.stamps[graveyard.last_stamp(source)].object)
    }
  }

  stays_in(graveyard, start, graveyard.dead.map(object => now.grave_of(object) == 0))
}

// Says that the first graves have been moved down from these positions, and that those from `next`
// on are as they were.
spec fn Graveyard.is_compacted(self, before: Graveyard, next: Int, moved_from: [Int]) -> Bool {
  kept = moved_from.size
  @dead.size == before.dead.size
    and @bounds.size == before.bounds.size
    and @targets.size == before.targets.size
    and kept <= next <= @dead.size < @bounds.size
    and @bounds[kept] <= before.bounds[next]
    and (every i in next..@dead.size {
      @dead[i] == before.dead[i] and @bounds[i + 1] == before.bounds[i + 1]
    })
    and (every i in before.bounds[next]..@targets.size { @targets[i] == before.targets[i] })
    and (every j in 0..kept + 1 {
      every i in 0..j { @bounds[i] <= @bounds[j] }
    })
    and every i, was in moved_from {
      0 <= was < next and @dead[i] == before.dead[was] and @targets_of(i) == before.targets_of(was)
    }
}
