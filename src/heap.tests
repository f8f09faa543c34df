fn Heap.add(edit self, place: Int) -> ObjectRef {
  @allocate(ObjectRef(place))
  ObjectRef(place)
}

test "an object is rooted until it loses its last root" {
  var heap = Heap()
  a = heap.add(1)
  for _ in 0..2 { heap.add_roots(a, 1) }
  heap.remove_root(a)
  expect heap.is_rooted(a)
  heap.remove_root(a)
  expect not heap.is_rooted(a)
}

test "fields are found again, however many an object has" {
  var heap = Heap()
  a = heap.add(1)
  count = each(1..3 * max_scanned_fields)
  for _ in 0..2 {
    for i in 0..count { expect Int(heap.field(a, u64(1000 * i))) == i }
  }
}

test "a freed object's place is used again, and nothing of it is left" {
  var heap = Heap()
  a = heap.add(1)
  count = each(1..3 * max_scanned_fields)
  for i in 0..count { heap.set_field(heap.field(a, u64(i)), a) }
  heap.free([a])
  expect heap.in_use.is_empty() and heap.hashed_fields.is_empty()

  b = heap.add(1)
  for i in 0..count {
    field = heap.field(b, u64(i))
    expect heap.fields[field].target is none
  }

  expect heap.fields.size == count
}
