fn Graph.add(edit self, place: Int) -> ObjectRef {
  @allocate(ObjectRef(place))
  ObjectRef(place)
}

test "an object is rooted until it loses its last root" {
  var graph = Graph()
  a = graph.add(1)
  for _ in 0..2 { graph.add_root(a) }
  graph.remove_root(a)
  expect graph.is_rooted(a)
  graph.remove_root(a)
  expect not graph.is_rooted(a)
}

test "an object's time in the roots starts again only if it loses them all" {
  var graph = Graph()
  (a, b, c) = (graph.add(1), graph.add(2), graph.add(3))
  for object in [a, b, c, b] { graph.add_root(object) }
  for object in [a, b] { graph.remove_root(object) }
  graph.add_root(a)
  expect graph.longest_rooted_first() == [b, c, a]
}

test "fields are found again, however many an object has" {
  var graph = Graph()
  a = graph.add(1)
  count = each(1..3 * max_scanned_fields)
  for _ in 0..2 {
    for i in 0..count { expect Int(graph.field(a, u64(1000 * i))) == i }
  }
}

test "a freed object's place is used again, and nothing of it is left" {
  var graph = Graph()
  a = graph.add(1)
  count = each(1..3 * max_scanned_fields)
  for i in 0..count { graph.set_field(graph.field(a, u64(i)), a) }
  graph.free([a])
  expect graph.in_use.is_empty() and graph.hashed_fields.is_empty()

  b = graph.add(1)
  for i in 0..count {
    field = graph.field(b, u64(i))
    expect graph.fields[field].target is none
  }

  expect graph.fields.size == count
}

test "a collection drops the null fields, and the rest are found again" {
  var graph = Graph()
  a = graph.add(1)
  count = each(1..3 * max_scanned_fields)
  for i in 0..2 * count {
    graph.set_field(graph.field(a, u64(i)), if i % 2 == 0 { a } else { none })
  }

  graph.free([])
  expect graph.field_count() == count
  expect graph.hashed_fields.size == if count > max_scanned_fields { count } else { 0 }
  for i in 0..2 * count {
    field = graph.field(a, u64(i))
    expect (graph.fields[field].target == a) == (i % 2 == 0)
  }

  expect graph.fields.size == 2 * count
}

// For src/memory.tests.
pub fn footprint(graph: Graph) -> Int {
  fields = graph.fields.size + graph.free_fields.size + graph.hashed_fields.size
  graph.objects.items.size + graph.in_use.size + graph.roots.size + fields
}
