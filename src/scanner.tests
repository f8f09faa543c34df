// src/window.tests compares the scanner with the plain parser.
test "the usual lines aren't left to the plain parser" {
  lines = """
    alloc 140230000000048 1600016 r12
    store 140230000000048 24 140230000000096 # Cache.java:7
    store 1 0 null
    root r3 9999999999999999
    root r12345 00001
    root r99999999 null

    """
  var scanner = Scanner(), events = Events {}
  text = "{"\n".repeat(behind)}{lines}{"\n".repeat(ahead)}"
  expect scanner.scan(text, behind, edit events) == behind + lines.size
  expect events.ids == [0, 140230000000048, 140230000000096, 1, 9999999999999999]
  expect events.newborns == [Newborn { name: 1, event: 0, bytes: 1600016 }]
  expect events.steps == [
    Step { kind: :alloc, target: 1, place: 12 },
    Step { kind: :store, owner: 1, target: 2, place: 24 },
    Step { kind: :store, owner: 3, place: 0 },
    Step { kind: :root, target: 4, place: 3 },
    Step { kind: :root, target: 3, place: 12345 },
    Step { kind: :root, place: 99999999 },
  ]
}
