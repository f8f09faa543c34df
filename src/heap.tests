fn Heap.add(edit self, id: ObjectId) -> ObjectRef { @allocate(id, 8, Time {}) }

test "an object is stamped when it loses a reference, and not when it gains one" {
  var heap = Heap()
  a = heap.add(1)
  b = heap.add(2)
  field = heap.field(a, 0)
  heap.set_root(0, a, 1)
  heap.set_field(field, b, 2)
  expect heap.objects[a].stamp == 0 and heap.objects[b].stamp == 0

  heap.set_field(field, none, 3)
  heap.set_root(0, b, 4)
  expect heap.objects[a].stamp == 4 and heap.objects[b].stamp == 3
  expect not heap.is_rooted(a) and heap.is_rooted(b)
}

test "an object is rooted until it loses its last root" {
  var heap = Heap()
  a = heap.add(1)
  for root in [0, 1, 1] { heap.set_root(u64(root), a, 1) }
  heap.set_root(0, none, 2)
  expect heap.is_rooted(a)
  heap.set_root(1, none, 3)
  expect not heap.is_rooted(a)
}

test "fields are found again, however many an object has" {
  var heap = Heap()
  a = heap.add(1)
  count = each(1..3 * max_scanned_fields)
  for _ in 0..2 {
    for i in 0..count { expect Int(heap.field(a, u64(1000 * i))) == i }
  }
}

test "a freed object's place is used again, and nothing of it is left" {
  var heap = Heap()
  a = heap.add(1)
  count = each(1..3 * max_scanned_fields)
  for i in 0..count { heap.set_field(heap.field(a, u64(i)), a, 1) }
  heap.free([a])
  expect heap.find(1) is none and heap.in_use.is_empty() and heap.hashed_fields.is_empty()

  b = heap.add(2)
  for i in 0..count {
    field = heap.field(b, u64(i))
    expect heap.fields[field].target is none
  }

  expect heap.objects.size == 1 and heap.fields.size == count
}

test "freeing an object leaves a newer one with the same id" {
  var heap = Heap()
  older = heap.add(1)
  newer = heap.add(1)
  heap.free([older])
  expect heap.find(1) == newer and heap.in_use == [newer]
}
