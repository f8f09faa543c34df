// The Merlin method (Hertz, Blackburn, Moss, McKinley and Stefanovic, 2002).
//
// An object dies when it, or something that leads to it, loses a reference for the last time. A
// dead object's fields never change, so those paths are still there at the next collection, and its
// death is the latest stamp among the dead objects that lead to it, including itself.
import ./heap { Heap, ObjectRef }

pub data DeadObject { object: ObjectRef, event: Int }

// Holds a collection's working space, so that the next one can use it again.
pub type Collector {
  is_seen: SideTable<ObjectRef, Bool> = SideTable.new(),
  stack: List<ObjectRef> = [],
}

pub fn Collector.new() -> Collector { Collector {} }

// Returns each unreachable object with the event at which it died, latest first.
pub fn Collector.find_dead(edit self, heap: Heap) -> List<DeadObject> {
  @is_seen.items.grow_to(heap.objects.size, false)
  for object in heap.in_use { @is_seen[object] = false }
  for object in heap.in_use {
    if heap.is_rooted(object) {
      @flood(heap, object, _ => {})
    }
  }

  var stamped = List<DeadObject>()
  for object in heap.in_use {
    if not @is_seen[object] { stamped.push(DeadObject { object, event: object.stamp }) }
  }

  // The latest stamp goes first, so the first one to reach an object is final.
  stamped.sort_by_int(start => start.event)
  var dead = List<DeadObject>()
  for start in reverse stamped {
    @flood(heap, start.object, object => dead.push(DeadObject { object, event: start.event }))
  }

  dead
}

// Visits the objects that start leads to, without passing through any that have been seen.
inline fn Collector.flood(edit self, heap: Heap, start: ObjectRef, visit: fn(ObjectRef)) {
  if @is_seen[start] { return }
  @is_seen[start] = true
  @stack.push(start)
  while @stack.pop() is some(object) {
    visit(object)
    heap.each_reference(object, (_, target) => if not @is_seen[target] {
      @is_seen[target] = true
      @stack.push(target)
    })
  }
}
