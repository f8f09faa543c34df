// Says whether one object is reachable right now, without a collection.
//
// Stamps can't do this. If a trace stores a dead object into a live one, the next collection finds
// it alive, and nothing shows that it was ever dead.
//
// So the objects are kept in a forest, in which each parent refers to its children. If the top of
// an object's tree is in a root, that proves it alive. Otherwise we search backward for a reference
// from another tree, join the two and look again. If there's none, all that we searched is dead.
// The trees are only mended when someone asks, and an object that's in a root needs no tree at all.
//
// These always hold:
// - An object that's in a root is the top of its tree.
// - An object with a parent has the parent's reference first in its ring of incoming references.
// - A ring has every reference to its object, except for those from retired objects.
import ./forest { Forest }
import ./heap { FieldRef, Heap, ObjectRef }

// A reference's place in the ring of those with the same target.
data Link { source: ObjectRef, next: FieldRef, previous: FieldRef }

type Entry {
  first_incoming: FieldRef? = none,

  // While a search has this object queued, its field that leads toward where the search began.
  route: FieldRef? = none,
  is_retired: Bool = false,
}

pub type Liveness {
  forest: Forest = Forest(),
  entries: SideTable<ObjectRef, Entry> = SideTable.new(),
  links: SideTable<FieldRef, Link> = SideTable.new(),
  queue: List<ObjectRef> = [],
}

pub fn Liveness.new() -> Liveness { Liveness {} }

pub fn Liveness.is_alive(edit self, heap: Heap, object: ObjectRef) -> Bool {
  // Each pass joins two trees or retires an object, so this ends.
  loop {
    top = @forest.top(object)
    if heap.is_rooted(top) { return true }
    if @entries[top].is_retired { return false }
    @mend(heap, top)
  }
}

// Call this for each new object. If it has a freed object's place, that one was retired.
pub fn Liveness.add_object(edit self, object: ObjectRef) {
  @forest.grow_to(Int(object) + 1)
  @entries.items.grow_to(Int(object) + 1, Entry {})
  @entries[object].is_retired = false
}

pub fn Liveness.add_root(edit self, target: ObjectRef) { @forest.cut(target) }

// The new reference gets the first chance to be the target's parent, and the old parent the second.
// Programs tend to drop their older references, as when they step along a queue or around a ring.
pub fn Liveness.add_reference(edit self, source: ObjectRef, field: FieldRef, target: ObjectRef) {
  @forest.cut(target)
  var link = Link { source, next: field, previous: field }
  @links.items.grow_to(Int(field) + 1, link)
  if replace(edit @entries[target].first_incoming, field) is some(next) {
    link.next = next
    link.previous = replace(edit @links[next].previous, field)
    @links[link.previous].next = field
  }

  @links[field] = link
}

pub fn Liveness.remove_reference(edit self, field: FieldRef, target: ObjectRef) {
  link = @links[field]
  @links[link.previous].next = link.next
  @links[link.next].previous = link.previous
  if @entries[target].first_incoming == field {
    @forest.cut(target)
    @entries[target].first_incoming = if link.next == field { none } else { link.next }
  }
}

// Stops following a dead object's references, so that no search meets it again. The heap keeps
// them, since the next collection pushes stamps along them.
pub fn Liveness.retire(edit self, heap: Heap, object: ObjectRef) {
  if replace(edit @entries[object].is_retired, true) { return }
  heap.each_reference(object, (field, target) => @remove_reference(field, target))
}

// Joins the top of a tree to another tree, or else retires it with all that leads to it.
fn Liveness.mend(edit self, heap: Heap, top: ObjectRef) {
  if @find_way_in(top) is some(way_in) {
    @follow_route(heap, way_in)
  } else {
    for index in 0..@queue.size { @retire(heap, @queue[index]) }
  }

  while @queue.pop() is some(object) { @entries[object].route = none }
}

// Searches backward from the top of a tree, breadth first, for a reference from another tree. It
// leaves the objects that it met in the queue.
fn Liveness.find_way_in(edit self, top: ObjectRef) -> FieldRef? {
  @queue.push(top)
  var searched = 0
  while searched < @queue.size {
    object = @queue[searched]
    searched += 1
    first = @entries[object].first_incoming else continue
    var field = first
    loop {
      source = @links[field].source
      if source != top and @entries[source].route is none {
        if @forest.top(source) != top { return field }
        @entries[source].route = field
        @queue.push(source)
      }

      field = @links[field].next
      if field == first { break }
    }
  }

  none
}

// Makes each reference on the way to the search's start into its target's parent. That also turns
// the ring, so the references that were no use this time are tried last the next time.
fn Liveness.follow_route(edit self, heap: Heap, way_in: FieldRef) {
  var next: FieldRef? = way_in
  while next is some(field) {
    target = heap.fields[field].target else panic("a field in a ring isn't null")
    @forest.cut(target)
    @forest.link(target, @links[field].source)
    @entries[target].first_incoming = field
    next = @entries[target].route
  }
}
