// Each object's size and birth, in as little room as will do.
import ./heap { ObjectRef }
import ./trace { ByteCount }

// A moment in the trace, on both of the clocks that lifetimes are measured by. It's just after its
// event. So a death that an allocation causes, by replacing what a root held, comes after that
// allocation's bytes.
pub data Time { events: Int = 0, bytes: ByteCount = 0 }

pub data Origin { bytes: ByteCount, birth: Time }

// An Origin in 12 bytes, with 40 bits for each clock. A size of `escaped` means that it didn't fit.
// A size of `buried` means that the object is dead, and then low_events is what `reach` returns.
data Packed {
  low_events: u32 = 0,
  low_bytes: u32 = 0,
  size: u16,
  high_events: u8 = 0,
  high_bytes: u8 = 0,
}

const escaped = u16.max_value()
const buried = escaped - 1

pub type Origins {
  packed: SideTable<ObjectRef, Packed> = SideTable.new(),
  large: Map<ObjectRef, Origin> = Map(),
}

pub fn Origins.new() -> Origins { Origins {} }

pub fn Origins.grow_to(edit self, object_limit: Int) {
  @packed.items.grow_to(object_limit, Packed { size: 0 })
}

// An entry in `large` may outlast its object, but there's at most one for each place in the heap.
pub inline fn Origins.put(edit self, object: ObjectRef, origin: Origin) {
  Time { events, bytes } = origin.birth
  if origin.bytes < buried and (events | bytes) >> 40 == 0 {
    @packed[object] = Packed {
      low_events: u32.wrap(events),
      low_bytes: u32.wrap(bytes),
      size: u16(origin.bytes),
      high_events: u8(events >> 32),
      high_bytes: u8(bytes >> 32),
    }
  } else {
    @packed[object] = Packed { size: escaped }
    @large[object] = origin
  }
}

pub inline fn Origins.prefetch(self, object: ObjectRef) { @packed.items.prefetch(Int(object)) }

pub inline fn Origins.of(self, object: ObjectRef) -> Origin {
  packed = @packed[object]
  if packed.size == escaped { return @large.get(object) else panic("it was put there") }
  birth = Time {
    events: (Int(packed.high_events) << 32) | Int(packed.low_events),
    bytes: (Int(packed.high_bytes) << 32) | Int(packed.low_bytes),
  }

  Origin { bytes: packed.size, birth }
}

// A dead object's record is lent to the collection, which saves it a table of the whole heap.
pub inline fn Origins.bury(edit self, object: ObjectRef, position: Int) -> Origin {
  origin = @of(object)
  @packed[object] = Packed { low_events: u32(position + 1), size: buried }
  origin
}

pub inline fn Origins.reach(edit self, object: ObjectRef) -> u32 {
  edit packed = @packed[object]
  grave = packed.low_events * u32(packed.size == buried)
  packed.low_events -= grave
  grave
}
