// Each object's size and birth, in as little room as will do.
import ./heap { ObjectRef }
import ./trace { ByteCount }

// A moment in the trace, on both of the clocks that lifetimes are measured by. It's just after its
// event. So a death that an allocation causes, by replacing what a root held, comes after that
// allocation's bytes.
pub data Time { events: Int = 0, bytes: ByteCount = 0 }

pub data Origin { bytes: ByteCount, birth: Time }

// An Origin in 12 bytes, with 40 bits for each clock. A size of `escaped` means that it didn't fit.
// A size of `buried` means that the object is dead, and then low_events is what `reach` returns.
data Packed {
  low_events: u32 = 0,
  low_bytes: u32 = 0,
  size: u16,
  high_events: u8 = 0,
  high_bytes: u8 = 0,
}

const escaped = u16.max_value()
const buried = escaped - 1

pub type Origins {
  packed: SideTable<ObjectRef, Packed> = SideTable.new(),
  large: Map<ObjectRef, Origin> = Map(),
}
  claim @packed.items.size <= 1 << 32

// While an object is dead and hasn't been dated, this is 1 more than its position among the dead.
// Otherwise it's 0.
pub spec fn Origins.grave_of(self, object: ObjectRef) -> Int {
  claim 0 <= result < 1 << 32

  if Int(object) < @packed.items.size { @packed[object].grave() } else { 0 }
}

spec fn Packed.grave(self) -> Int {
  if @size == buried { @low_events } else { 0 }
}

pub spec fn Origins.undated_count(self) -> Int {
  @packed.items.count(packed => packed.grave() != 0)
}

pub spec fn Origins.has_no_graves(self) -> Bool {
  every object: ObjectRef { @grave_of(object) == 0 }
}

pub fn Origins.new() -> Origins { Origins {} }

pub fn Origins.grow_to(edit self, object_limit: Int) {
  require object_limit <= 1 << 32
  claim every object: ObjectRef { @grave_of(object) == (old self).grave_of(object) }
  claim every object: ObjectRef { @keeps(old self, object) }

  @packed.items.grow_to(object_limit, Packed { size: 0 })
}

// Says that an object that hasn't been buried has this origin.
pub spec fn Origins.has(self, object: ObjectRef, origin: Origin) -> Bool {
  if Int(object) >= @packed.items.size { return false }
  packed = @packed[object]
  if packed.size == escaped { return @large.get(object) == origin }
  packed.size != buried
    and origin.bytes == packed.size
    and origin.birth.events == (Int(packed.high_events) << 32) + packed.low_events
    and origin.birth.bytes == (Int(packed.high_bytes) << 32) + packed.low_bytes
}

// Says that an object still has any origin that it had before.
spec fn Origins.keeps(self, before: Origins, object: ObjectRef) -> Bool {
  every origin: Origin {
    if before.has(object, origin) { @has(object, origin) }
  }
}

// An entry in `large` may outlast its object, but there's at most one for each place in the heap.
pub inline fn Origins.put(edit self, object: ObjectRef, origin: Origin) {
  claim if (old self).has_no_graves() { @has_no_graves() }

  // However it's packed, it reads back, and so do the others.
  claim @has(object, origin)
  claim every other: ObjectRef { other == object or @keeps(old self, other) }

  Time { events, bytes } = origin.birth
  if origin.bytes < buried and (events | bytes) >> 40 == 0 {
    @packed[object] = Packed {
      low_events: u32.wrap(events),
      low_bytes: u32.wrap(bytes),
      size: u16(origin.bytes),
      high_events: u8(events >> 32),
      high_bytes: u8(bytes >> 32),
    }
  } else {
    @packed[object] = Packed { size: escaped }
    @large[object] = origin
  }
}

pub inline fn Origins.prefetch(self, object: ObjectRef) { @packed.items.prefetch(Int(object)) }

pub inline fn Origins.of(self, object: ObjectRef) -> Origin {
  require @packed[object].size != buried  // No object dies twice.
  claim @has(object, result)

  packed = @packed[object]
  if packed.size == escaped { return @large.get(object) else panic("it was put there") }
  birth = Time {
    events: (Int(packed.high_events) << 32) | Int(packed.low_events),
    bytes: (Int(packed.high_bytes) << 32) | Int(packed.low_bytes),
  }

  Origin { bytes: packed.size, birth }
}

// A dead object's record is lent to the collection, which saves it a table of the whole heap.
pub inline fn Origins.bury(edit self, object: ObjectRef, position: Int) -> Origin {
  proved require position >= 0
  claim (old self).has(object, result), (old self).grave_of(object) == 0
  claim every each: ObjectRef {
    @grave_of(each) == if each == object { position + 1 } else { (old self).grave_of(each) }
  }

  claim @undated_count() == (old self).undated_count() + 1
  claim every other: ObjectRef { other == object or @keeps(old self, other) }

  origin = @of(object)
  @packed[object] = Packed { low_events: u32(position + 1), size: buried }
  origin
}

// Returns the object's grave, and marks it as dated.
pub inline fn Origins.reach(edit self, object: ObjectRef) -> u32 {
  claim result == (old self).grave_of(object)
  claim every each: ObjectRef {
    @grave_of(each) == if each == object { 0 } else { (old self).grave_of(each) }
  }

  claim @undated_count() == (old self).undated_count() - Int(result != 0)

  // It's called on live objects too, whose births are kept where a grave would be.
  claim every each: ObjectRef { @keeps(old self, each) }

  edit packed = @packed[object]
  grave = packed.low_events * u32(packed.size == buried)
  packed.low_events -= grave
  grave
}
