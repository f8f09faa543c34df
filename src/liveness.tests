import ./recency

// Checks what the top of src/liveness.stet says always holds.
pub fn expect_sound(liveness: Liveness, graph: Graph) {
  var forest = copy liveness.forest
  var in_rings = List<FieldRef>(), spares = List<FieldRef>(), references = List<FieldRef>()
  for object in graph.in_use {
    entry = liveness.entries[object]
    expect not entry.is_queued
    if not entry.is_retired {
      graph.each_reference(object, (field, _) => references.push(field))
    }

    has_parent = not forest.is_top(object)
    expect not has_parent or (entry.first_incoming is not none and not graph.is_rooted(object))
    first = entry.first_incoming else continue
    if has_parent {
      expect forest.top(liveness.links[first].source) == forest.top(object)
    }

    var field = first
    loop {
      expect target_of(graph, field) == object
      in_rings.push(field)
      if field != first or not has_parent { spares.push(field) }
      field = liveness.links[field].next
      if field == first { break }
    }
  }

  expect in_order(in_rings) == in_order(references)
  expect in_order(recency.newest_first(liveness.spares)) == in_order(spares)
}

fn in_order(fields: [FieldRef]) -> List<Int> { fields.map(field => Int(field)).sorted() }

test "replanting takes a list back from a row that's in a newer root" {
  var graph = Graph(), liveness = Liveness(default_first_budget)
  (page, list, row) = (ObjectRef(1), ObjectRef(2), ObjectRef(3))
  for object in [page, list, row] {
    graph.allocate(object)
    liveness.add_object(object)
  }

  for object in [page, row] { graph.add_root(object) }
  for (owner, target) in [(row, list), (list, row), (page, list)] {
    field = graph.field(owner, 0)
    liveness.add_reference(owner, field, target)
    graph.set_field(field, target)
  }

  expect liveness.is_alive(graph, list) and liveness.forest.top(list) == row
  liveness.replant(graph)
  expect liveness.forest.top(list) == page
  expect_sound(liveness, graph)
}

// For src/memory.tests.
pub fn footprint(liveness: Liveness) -> Int {
  tables = liveness.entries.items.size + liveness.links.items.size
  forest.footprint(liveness.forest)
    + recency.footprint(liveness.spares)
    + tables
    + liveness.queue.size
}
