// The Merlin method (Hertz, Blackburn, Moss, McKinley and Stefanovic, 2002).
//
// An object dies when it, or something that leads to it, loses a reference for the last time. A
// dead object's fields never change, so those paths are still there at the next collection, and its
// death is the latest stamp among the dead objects that lead to it, including itself.
import ./heap { ObjectRef }

// An object lost a reference at this event of the window, by when `births` had been allocated in
// it.
pub data Stamp { object: ObjectRef, event: u32, births: u32 }

// All that a collection needs from the heap, so that the heap can move on to the next window.
pub data Graveyard {
  // Every stamp since the last collection, earliest first.
  stamps: List<Stamp> = [],
  dead: List<ObjectRef> = [],

  // dead[i] refers to targets[bounds[i]..bounds[i + 1]].
  targets: List<ObjectRef> = [],
  bounds: List<u32> = [0],
}

pub fn Graveyard.clear(edit self) {
  @stamps.clear()
  @dead.clear()
  @targets.clear()
  @bounds.truncate(1)
}

// Call this after adding the object's targets.
pub inline fn Graveyard.close_grave(edit self, object: ObjectRef) {
  @dead.push(object)
  @bounds.push(u32(@targets.size))
}

// Drops the objects in dead[first..] that turned out to be alive.
pub inline fn Graveyard.retain_from(edit self, first: Int, is_dead: fn(ObjectRef) -> Bool) {
  proved require 0 <= first <= @dead.size
  claim @dead == (old @dead)[..first] + (old @dead)[first..].filter(is_dead)

  spec before = @dead
  var kept = first, start = @bounds[first]
  for position in first..@dead.size {
    invariant first <= kept <= position
      and @dead.size == before.size
      and @dead[position..] == before[position..]
    invariant @dead[..kept] == before[..first] + before[first..position].filter(is_dead)

    end = @bounds[position + 1]
    if is_dead(@dead[position]) {
      @dead[kept] = @dead[position]
      @targets.copy_items(start, @bounds[kept], end - start)
      @bounds[kept + 1] = @bounds[kept] + (end - start)
      kept += 1
    }

    start = end
  }

  @dead.truncate(kept)
  @targets.truncate(@bounds[kept])
  @bounds.truncate(kept + 1)
}

// Holds a collection's working space, so that the next one can use it again.
pub type Collector { queue: List<u32> = [] }

pub fn Collector.new() -> Collector { Collector {} }

// Calls visit for each event that killed something, latest first, with the positions in `dead` of
// the objects that it killed. The first time that `reach` is given one of the dead, it has to
// return 1 more than its position, and otherwise 0.
pub inline fn Collector.each_killing(
  edit self,
  graveyard: Graveyard,
  reach: fn(ObjectRef) -> u32,
  visit: fn(Stamp, [u32]),
) {
  @queue.grow_to(graveyard.dead.size + 1, 0)
  edit queue = @queue[..]

  // Another core wrote these, and they're about to be read out of order.
  for at in 0..graveyard.targets.size by 16 { graveyard.targets.prefetch(at) }
  for at in 0..graveyard.bounds.size by 16 { graveyard.bounds.prefetch(at) }

  // The latest stamp goes first, so the first one to reach an object is final.
  for stamp in reverse graveyard.stamps {
    queue[0] = reach(stamp.object)
    if queue[0] == 0 { continue }
    var searched = 0, reached = 1
    while searched < reached {
      position = queue[searched] - 1
      queue[searched] = position
      searched += 1
      for target in graveyard.targets[graveyard.bounds[position]..graveyard.bounds[position + 1]] {
        grave = reach(target)
        queue[reached] = grave
        reached += Int(grave != 0)
      }
    }

    visit(stamp, queue[..reached])
  }
}
