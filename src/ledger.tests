test "an origin reads back, on either side of what can be packed" {
  var origins = Origins { packed: SideTable.with_size(4, Packed { size: 0 }) }
  edge = 1 << 40
  for bytes in [0, 65_534, 65_535, Int.max_value()] {
    for events in [1, edge - 1, edge] {
      for total in [0, edge - 1, edge, Int.max_value()] {
        origin = Origin { bytes, birth: Time { events, bytes: total } }
        origins.put(ObjectRef(3), origin)
        expect origins.of(ObjectRef(3)) == origin
      }
    }
  }
}
