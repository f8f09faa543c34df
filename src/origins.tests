test "an origin reads back, on either side of what can be packed" {
  var origins = Origins { packed: SideTable.with_size(4, Packed { size: 0 }) }
  edge = 1 << 40
  for bytes in [0, 65_533, 65_534, 65_535, Int.max_value()] {
    for events in [1, edge - 1, edge] {
      for total in [0, edge - 1, edge, Int.max_value()] {
        origin = Origin { bytes, birth: Time { events, bytes: total } }
        origins.put(ObjectRef(3), origin)
        expect origins.of(ObjectRef(3)) == origin
      }
    }
  }
}

test "only a buried object is reached, and only once" {
  var origins = Origins { packed: SideTable.with_size(4, Packed { size: 0 }) }
  object = ObjectRef(3)
  origin = Origin { bytes: each(8, 65_534, 65_535), birth: Time { events: 7, bytes: 70_000 } }
  origins.put(object, origin)
  expect origins.reach(object) == 0
  expect origins.bury(object, 4) == origin
  expect origins.reach(object) == 5
  expect origins.reach(object) == 0
}

// For src/memory.tests.
pub fn footprint(origins: Origins) -> Int { origins.packed.items.size + origins.large.size }
