// Keeps a second copy of the heap's references, in the form that src/liveness.stet can search.
import ./graph { Graph }
import ./heap { Heap, ObjectRef, null }
import ./liveness { Budget, Liveness }
import ./trace { FieldId }

pub type Searcher { graph: Graph = Graph(), liveness: Liveness }

// The heap has to have just been swept.
pub fn Searcher.new(heap: Heap, first_budget: Budget) -> Searcher {
  var searcher = Searcher { liveness: Liveness(first_budget) }
  objects = heap.unswept()
  for object in objects { searcher.add_object(object) }
  for object in heap.root_targets() { searcher.set_root(object, null) }
  for owner in objects {
    heap.each_field(owner, (field, target) => searcher.store(owner, field, target))
  }

  searcher
}

pub fn Searcher.add_object(edit self, object: ObjectRef) {
  @graph.allocate(object)
  @liveness.add_object(object)
}

pub fn Searcher.store(edit self, owner: ObjectRef, id: FieldId, target: ObjectRef) {
  field = @graph.field(owner, id)
  if @graph.fields[field].target is some(loser) { @liveness.remove_reference(field, loser) }
  if target != null { @liveness.add_reference(owner, field, target) }
  @graph.set_field(field, if target == null { none } else { target })
}

pub fn Searcher.set_root(edit self, target: ObjectRef, loser: ObjectRef) {
  if target != null {
    @liveness.add_root(target)
    @graph.add_root(target)
  }

  if loser == null { return }
  @graph.remove_root(loser)
  if not @graph.is_rooted(loser) { @liveness.look_for_parent(@graph, loser) }
}

// The object mustn't have been freed.
pub fn Searcher.is_alive(edit self, object: ObjectRef) -> Bool {
  @liveness.is_alive(@graph, object)
}

pub fn Searcher.free(edit self, dead: [ObjectRef]) {
  for object in dead { @liveness.retire(@graph, object) }
  @graph.free(dead)
}
