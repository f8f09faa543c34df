// src/window.tests compares the scanner with the plain parser.
test "the usual lines aren't left to the plain parser" {
  lines = """
    alloc 140230000000048 1600016 r12
    store 140230000000048 24 140230000000096 # Cache.java:7
    store 1 0 null
    root r3 9999999999999999
    root r99999999 null

    """
  var events = List<PackedEvent>(), ends = List<Int>()
  text = "{"\n".repeat(behind)}{lines}{"\n".repeat(ahead)}"
  expect scan(text, behind, edit events, edit ends) == behind + lines.size
  expect events == [
    PackedEvent { object: 140230000000048, value: 1600016, place: 12, kind: :alloc },
    PackedEvent { object: 140230000000048, value: 140230000000096, place: 24, kind: :store },
    PackedEvent { object: 1, place: 0, kind: :store_null },
    PackedEvent { value: 9999999999999999, place: 3, kind: :root },
    PackedEvent { place: 99999999, kind: :root_null },
  ]
}
