// The Merlin method (Hertz, Blackburn, Moss, McKinley and Stefanovic, 2002).
//
// An object dies when it, or something that leads to it, loses a reference for the last time. A
// dead object's fields never change, so those paths are still there at the next collection, and its
// death is the latest stamp among the dead objects that lead to it, including itself.
part merlin_lemmas

import ./heap { ObjectRef }
import ./origins { Origins }

// An object lost a reference at this event of the window, by when `births` had been allocated in
// it.
pub data Stamp { object: ObjectRef, event: u32, births: u32 }

// All that a collection needs from the heap, so that the heap can move on to the next window.
pub data Graveyard {
  // Every stamp since the last collection, earliest first.
  stamps: List<Stamp> = [],
  dead: List<ObjectRef> = [],

  // dead[i] refers to targets[bounds[i]..bounds[i + 1]].
  targets: List<ObjectRef> = [],
  bounds: List<u32> = [0],
}

// Says that the bounds divide all of the targets among the dead.
pub spec fn Graveyard.is_valid(self) -> Bool {
  @bounds.size == @dead.size + 1
    and @bounds[@dead.size] == @targets.size
    and every j in 0..@bounds.size {
      every i in 0..j { @bounds[i] <= @bounds[j] }
    }
}

// Says that the first few of the dead, and what they referred to, are the same in both.
pub spec fn Graveyard.starts_like(self, other: Graveyard, count: Int) -> Bool {
  0 <= count <= min(@dead.size, other.dead.size)
    and @dead[..count] == other.dead[..count]
    and every position in 0..count { @targets_of(position) == other.targets_of(position) }
}

pub fn Graveyard.clear(edit self) {
  claim @is_valid() and @dead.size == 0 and @stamps.size == 0

  @stamps.clear()
  @dead.clear()
  @targets.clear()
  @bounds.clear()
  @bounds.push(0)
}

// Call this after adding the object's targets.
pub inline fn Graveyard.close_grave(edit self, object: ObjectRef) {
  @dead.push(object)
  @bounds.push(u32(@targets.size))
}

// Drops the objects in dead[first..] that turned out to be alive.
pub inline fn Graveyard.retain_from(edit self, first: Int, is_dead: fn(ObjectRef) -> Bool) {
  proved require 0 <= first <= @dead.size, @is_valid()
  claim @dead == (old @dead)[..first] + (old @dead)[first..].filter(is_dead)
  claim @is_valid(), @starts_like(old self, first), @stamps == old @stamps
  claim every position in first..@dead.size {
    any was in first..old @dead.size {
      @dead[position] == (old @dead)[was] and @targets_of(position) == (old self).targets_of(was)
    }
  }

  spec before = self
  spec var moved_from: [Int] = range_list(0, first)
  var kept = first, start = @bounds[first]
  for position in first..@dead.size {
    invariant first <= kept <= position, moved_from.size == kept, start == before.bounds[position]
    invariant @is_compacted(before, position, moved_from)
    invariant every i, was in moved_from {
      if i < first { was == i } else { was >= first }
    }

    invariant @dead[..kept] == before.dead[..first] + before.dead[first..position].filter(is_dead)

    end = @bounds[position + 1]
    if is_dead(@dead[position]) {
      @dead[kept] = @dead[position]
      @targets.copy_items(start, @bounds[kept], end - start)
      @bounds[kept + 1] = @bounds[kept] + (end - start)
      kept += 1
      spec moved_from = moved_from + [position]
    }

    start = end
  }

  @dead.truncate(kept)
  @targets.truncate(@bounds[kept])
  @bounds.truncate(kept + 1)
}

// What the dead object at a position referred to.
pub spec fn Graveyard.targets_of(self, position: Int) -> [ObjectRef] {
  if not 0 <= position < @bounds.size - 1 { return [] }
  (start, end) = (@bounds[position], @bounds[position + 1])
  if start <= end <= @targets.size { @targets[start..end] } else { [] }
}

pub spec fn Graveyard.lists_each_once(self) -> Bool {
  every position, object in @dead {
    every earlier in 0..position { @dead[earlier] != object }
  }
}

spec data Distance { references: Int }

// Says that a chain of references among the dead, which may be empty, goes from the start to the
// object at a position.
pub spec fn Graveyard.leads_to(self, start: ObjectRef, position: Int) -> Bool {
  opaque
  any distance: Distance { @is_within(start, position, distance.references) }
}

spec fn Graveyard.is_within(self, start: ObjectRef, position: Int, references: Int) -> Bool {
  decreases max(references, 0)

  0 <= position < @dead.size
    and (@dead[position] == start
      or (references > 0 and any source in 0..@dead.size {
        @targets_of(source).has(@dead[position]) and @is_within(start, source, references - 1)
      }))
}

// The latest stamp that leads to the dead object at a position, or -1 if none does.
pub spec fn Graveyard.last_stamp(self, position: Int) -> Int {
  opaque

  claim -1 <= result < @stamps.size
  claim result == -1 or @leads_to(@stamps[result].object, position)
  claim every later in result + 1..@stamps.size { not @leads_to(@stamps[later].object, position) }

  @stamps.find_last_where(stamp => @leads_to(stamp.object, position)) else -1
}

// Says that the objects which are waiting for a date are the dead that only the first stamps lead
// to, if any do.
pub spec fn Graveyard.is_dated_from(self, first_stamp: Int, origins: Origins) -> Bool {
  (every position, object in @dead {
    origins.grave_of(object) == if @last_stamp(position) < first_stamp { position + 1 } else { 0 }
  }) and @has_all_graves(origins)
}

pub spec fn Graveyard.has_all_graves(self, origins: Origins) -> Bool {
  every object: ObjectRef {
    grave = origins.grave_of(object)
    grave == 0 or (0 < grave <= @dead.size and @dead[grave - 1] == object)
  }
}

// Holds a collection's working space, so that the next one can use it again.
pub type Collector { pub readonly queue: List<u32> = [] }

pub fn Collector.new() -> Collector { Collector {} }

pub inline fn Collector.prepare(edit self, graveyard: Graveyard) {
  @queue.grow_to(graveyard.dead.size + 1, 0)

  // Another core wrote these, and they're about to be read out of order.
  for at in 0..graveyard.targets.size by 16 { graveyard.targets.prefetch(at) }
  for at in 0..graveyard.bounds.size by 16 { graveyard.bounds.prefetch(at) }
}

// Finds the objects that a stamp's event killed, and returns how many. Their positions in `dead`
// are at the start of the queue. The latest stamp has to go first, so that the first one to reach
// an object is final.
pub inline fn Collector.push_stamp(
  edit self,
  graveyard: Graveyard,
  stamp: Int,
  edit origins: Origins,
) -> Int {
  proved require graveyard.is_dated_from(stamp + 1, origins)
  claim graveyard.is_dated_from(stamp, origins)
  claim 0 <= result <= @queue.size,
    origins.undated_count() == (old origins).undated_count() - result

  // They're the dead objects whose latest stamp this is, each once.
  claim every position: u32 {
    @queue[..result].count_of(position)
      == Int(position < graveyard.dead.size and graveyard.last_stamp(position) == stamp)
  }

  spec before = origins
  edit queue = @queue[..]
  start = graveyard.stamps[stamp].object
  queue[0] = origins.reach(start)
  proof follow_all(graveyard, start)
  if queue[0] == 0 {
    proof dates_nothing_more(graveyard, stamp, before, origins, [])
    return 0
  }

  spec var found: [u32] = [queue[0] - 1]
  var searched = 0, reached = 1
  while searched < reached {
    invariant is_search(graveyard, start, before, origins, found, searched)
    invariant is_queue(queue, found, searched), reached == found.size

    position = queue[searched] - 1
    queue[searched] = position
    searched += 1
    targets = graveyard.targets[graveyard.bounds[position]..graveyard.bounds[position + 1]]
    for done, target in targets {
      invariant is_search(graveyard, start, before, origins, found, searched - 1)
      invariant is_queue(queue, found, searched),
        reached == found.size,
        found[searched - 1] == position
      invariant every i in 0..done { origins.grave_of(targets[i]) == 0 }

      grave = origins.reach(target)
      queue[reached] = grave
      reached += Int(grave != 0)
      spec found = if grave == 0 { found } else { found + [grave - 1] }
    }
  }

  proof dates_nothing_more(graveyard, stamp, before, origins, found)
  reached
}
