// Says whether one object is reachable right now, without a collection.
//
// Stamps can't do this. If a trace stores a dead object into a live one, the next collection finds
// it alive, and nothing shows that it was ever dead.
//
// So the objects are kept in a forest, in which each parent refers to its children. If the top of
// an object's tree is in a root, that proves it alive. Otherwise we search backward for a reference
// from another tree, join the two and look again. If there's none, all that we searched is dead.
// The trees are mostly mended when someone asks, and an object that's in a root needs no tree at
// all.
//
// A backward search can't get past an object that thousands of its own descendants refer to, such
// as a list whose rows point at it. But an edit that takes away a path has usually just made
// another. So the *spares*, which are the references that aren't a parent's, are also tried newest
// first.
//
// A root that's only held for a moment can still end up with a whole structure hanging from it, and
// then each move of that root needs a search. So once long searches have cost about as much, the
// forest is replanted, with each object under the oldest root that leads to it.
//
// These always hold:
// - An object that's in a root is the top of its tree.
// - An object with a parent has the parent's reference first in its ring of incoming references.
// - A ring has every reference to its object, except for those from retired objects.
// - The spares are just the references in the rings that aren't a parent's.
import ./forest { Forest }
import ./graph { FieldRef, Graph }
import ./heap { ObjectRef }
import ./recency { Recency }

// A reference's place in the ring of those with the same target.
data Link { source: ObjectRef, next: FieldRef, previous: FieldRef }

type Entry {
  first_incoming: FieldRef? = none,
  is_retired: Bool = false,

  // Whether the search that's under way has met this object.
  is_queued: Bool = false,

  // If a backward search met this object, its field that leads toward the search's start.
  route: FieldRef? = none,
}

// What following an object's tree upward showed.
type Finding = alive | dead | stuck_at(top: ObjectRef)

type Outcome = way_in(FieldRef) | no_way_in | gave_up

// Which of the objects that a forward search meets are moved under the ones that it came from.
type Adoption = unrooted_trees | everything

// How many references a search may look at.
pub type Budget = Int where it >= 1

// A way in is often just a step or two away, but by only one of the ways to look for it. So each
// gets few steps at first. With 32, graph_walk in test/shapes.py takes about three times as long.
pub const default_first_budget = 4

pub type Liveness {
  first_budget: Budget,
  forest: Forest = Forest(),
  entries: SideTable<ObjectRef, Entry> = SideTable.new(),
  links: SideTable<FieldRef, Link> = SideTable.new(),
  spares: Recency = Recency(),
  queue: List<ObjectRef> = [],

  // The budgets that have run out since the forest was last replanted.
  wasted_steps: Int = 0,
}

// The budget only affects speed. Tests vary it, so that a small heap takes every path.
pub fn Liveness.new(first_budget: Budget) -> Liveness { Liveness { first_budget } }

// It works in rounds. Each tries the usual way to an answer, and if that runs out of steps, gives
// as many to each of the other ways. So no way costs much more than the one that works.
pub fn Liveness.is_alive(edit self, graph: Graph, object: ObjectRef) -> Bool {
  // This ends, because the budget becomes enough for any climb.
  var budget = @first_budget
  loop {
    match @climb(graph, object, budget) {
      :alive => return true
      :dead => return false
      :stuck_at(top) => @try_other_ways(graph, object, top, budget)
    }

    @count_waste(graph, budget)
    budget *= 2
  }
}

// Mends the top of an object's tree, and then the next top, until one is in a root or is dead.
fn Liveness.climb(edit self, graph: Graph, object: ObjectRef, budget: Budget) -> Finding {
  var steps: Int = budget
  loop {
    top = @forest.top(object)
    if graph.is_rooted(top) { return :alive }
    if @entries[top].is_retired { return :dead }
    if not @mend(graph, top, top, edit steps) { return :stuck_at(top) }
  }
}

// Mending the top helps the whole tree, but its way in can be far off, as when the only root of a
// large graph has moved. So this tries the spares, the roots and the object's own way in, until one
// of them moves the object to another tree.
fn Liveness.try_other_ways(
  edit self,
  graph: Graph,
  object: ObjectRef,
  top: ObjectRef,
  budget: Budget,
) {
  @try_spares(graph, budget)
  if @forest.top(object) != top { return }
  @spread_from_roots(graph, budget)
  if @forest.top(object) != top { return }
  var steps: Int = budget
  _ = @mend(graph, object, top, edit steps)
}

// Replants the forest once the budgets that ran out add up to more than that costs.
fn Liveness.count_waste(edit self, graph: Graph, budget: Budget) {
  @wasted_steps += budget
  if @wasted_steps <= graph.field_count() + graph.roots.size { return }
  @wasted_steps = 0
  @replant(graph)
}

// Call this for each new object. If it has a freed object's place, that one was retired.
pub fn Liveness.add_object(edit self, object: ObjectRef) {
  @forest.grow_to(Int(object) + 1)
  @entries.items.grow_to(Int(object) + 1, Entry {})
  @entries[object].is_retired = false
}

pub fn Liveness.add_root(edit self, target: ObjectRef) { @orphan(target) }

// Call this when an object has lost its last root. If a program has just moved it, its new parent
// is easiest to find now, before other trees have been cut from below it.
pub fn Liveness.look_for_parent(edit self, graph: Graph, object: ObjectRef) {
  var steps: Int = @first_budget
  _ = @mend(graph, object, object, edit steps)
}

// The target keeps its parent, and the new reference is next in line. Programs tend to drop their
// older references, as when they step along a queue or around a ring.
pub fn Liveness.add_reference(edit self, source: ObjectRef, field: FieldRef, target: ObjectRef) {
  @spares.add(field)
  var link = Link { source, next: field, previous: field }
  @links.items.grow_to(Int(field) + 1, link)
  if @entries[target].first_incoming is some(first) {
    link.previous = first
    link.next = replace(edit @links[first].next, field)
    @links[link.next].previous = field
  } else {
    @entries[target].first_incoming = field
  }

  @links[field] = link
}

pub fn Liveness.remove_reference(edit self, field: FieldRef, target: ObjectRef) {
  link = @links[field]
  @links[link.previous].next = link.next
  @links[link.next].previous = link.previous
  if @entries[target].first_incoming == field {
    @orphan(target)
    @entries[target].first_incoming = if link.next == field { none } else { link.next }
  }

  @spares.remove(field)
}

// Stops following a dead object's references, so that no search meets it again. The graph keeps
// the object and its fields until a collection frees them.
pub fn Liveness.retire(edit self, graph: Graph, object: ObjectRef) {
  if replace(edit @entries[object].is_retired, true) { return }
  graph.each_reference(object, (field, target) => @remove_reference(field, target))
}

// Joins an object to another tree than top's, or else retires it with all that leads to it. Returns
// false if it ran out of steps first.
fn Liveness.mend(
  edit self,
  graph: Graph,
  start: ObjectRef,
  top: ObjectRef,
  edit steps: Int,
) -> Bool {
  outcome = @search_backward(start, top, edit steps)
  match outcome {
    :way_in(field) => @follow_route(graph, field)
    :no_way_in => for index in 0..@queue.size { @retire(graph, @queue[index]) }
    :gave_up => {}
  }

  @clear_queue()
  outcome is not :gave_up
}

// Searches breadth first for a reference from outside top's tree, and uses up a step for each one
// that it looks at. It leaves the objects that it met in the queue.
fn Liveness.search_backward(
  edit self,
  start: ObjectRef,
  top: ObjectRef,
  edit steps: Int,
) -> Outcome {
  @enqueue(start)
  var searched = 0
  while searched < @queue.size {
    object = @queue[searched]
    searched += 1
    first = @entries[object].first_incoming else continue
    var field = first
    loop {
      if steps == 0 { return :gave_up }
      steps -= 1
      source = @links[field].source
      if not @entries[source].is_queued {
        if @forest.top(source) != top { return :way_in(field) }
        @enqueue(source, route: field)
      }

      field = @links[field].next
      if field == first { break }
    }
  }

  :no_way_in
}

// Moves each object on the way to the search's start under the one before it.
fn Liveness.follow_route(edit self, graph: Graph, way_in: FieldRef) {
  var next: FieldRef? = way_in
  while next is some(field) {
    target = target_of(graph, field)
    @adopt(field, target)
    next = @entries[target].route
  }
}

// Takes each of the newest spares that leads from a root's tree into another. Each costs two
// steps, since it looks at two trees.
fn Liveness.try_spares(edit self, graph: Graph, budget: Budget) {
  var next = @spares.newest
  for _ in 0..budget by 2 {
    field = next else return
    next = @spares.older_than(field)
    target = target_of(graph, field)
    if not @hangs_from_root(graph, target) and @hangs_from_root(graph, @links[field].source) {
      @adopt(field, target)
    }
  }
}

// Moves the objects that are nearest the roots into the roots' trees, for a backward search to
// meet.
fn Liveness.spread_from_roots(edit self, graph: Graph, budget: Budget) {
  for index in 0..min(budget, graph.roots.size) { @enqueue(graph.roots.key_at(index)) }
  @search_forward(graph, 0, budget, :unrooted_trees)
  @clear_queue()
}

// Hangs each live object from the oldest root that leads to it, by a shortest path.
fn Liveness.replant(edit self, graph: Graph) {
  for rooted in graph.longest_rooted_first() {
    @enqueue(rooted)
    @search_forward(graph, @queue.size - 1, graph.field_count(), :everything)
  }

  @clear_queue()
}

// Searches breadth first from the queue's objects, starting at position `first`, and looks at no
// more than `max_fields`. It passes over objects that are in roots, or were queued before.
fn Liveness.search_forward(edit self, graph: Graph, first: Int, max_fields: Int, adopts: Adoption) {
  var searched = first, steps = max_fields
  while searched < @queue.size {
    var next = graph.objects[@queue[searched]].first_field
    searched += 1
    while next is some(field) {
      if steps == 0 { return }
      steps -= 1
      next = graph.fields[field].next
      target = graph.fields[field].target else continue
      if graph.is_rooted(target) or @entries[target].is_queued { continue }
      if adopts is :everything or not @hangs_from_root(graph, target) { @adopt(field, target) }
      @enqueue(target)
    }
  }
}

// Makes a reference's source the parent of its target. That also turns the ring, so the references
// that were no use to this search are tried last by the next.
fn Liveness.adopt(edit self, field: FieldRef, target: ObjectRef) {
  if not @forest.is_top(target) and @entries[target].first_incoming == field { return }
  @orphan(target)
  @spares.remove(field)
  @forest.link(target, @links[field].source)
  @entries[target].first_incoming = field
}

// Makes an object the top of its own tree, and its parent's reference the newest spare.
fn Liveness.orphan(edit self, object: ObjectRef) {
  if @forest.is_top(object) { return }
  @forest.cut(object)
  @spares.add(@entries[object].first_incoming else panic("its parent refers to it"))
}

fn Liveness.hangs_from_root(edit self, graph: Graph, object: ObjectRef) -> Bool {
  graph.is_rooted(@forest.top(object))
}

fn target_of(graph: Graph, field: FieldRef) -> ObjectRef {
  graph.fields[field].target else panic("a field in a ring isn't null")
}

fn Liveness.enqueue(edit self, object: ObjectRef, route: FieldRef? = none) {
  edit entry = @entries[object]
  entry.is_queued = true
  entry.route = route
  @queue.push(object)
}

fn Liveness.clear_queue(edit self) {
  while @queue.pop() is some(object) { @entries[object].is_queued = false }
}
