// Remembers each object's size and birth, and dates its death at the next collection.
import ./heap { ObjectRef }
import ./merlin { Collector, Graveyard }
import ./names { Script }
import ./trace { ByteCount }

// A moment in the trace, on both of the clocks that lifetimes are measured by. It's just after its
// event. So a death that an allocation causes, by replacing what a root held, comes after that
// allocation's bytes.
pub data Time { events: Int = 0, bytes: ByteCount = 0 }

pub data Origin { bytes: ByteCount, birth: Time }

// An Origin in 12 bytes, with 40 bits for each clock. A size of `escaped` means that it didn't fit.
// A size of `buried` means that the object is dead, and then low_events is what `reach` returns.
data Packed {
  low_events: u32 = 0,
  low_bytes: u32 = 0,
  size: u16,
  high_events: u8 = 0,
  high_bytes: u8 = 0,
}

const escaped = u16.max_value()
const buried = escaped - 1

// How many births ahead to fetch.
const lookahead = 16

type Origins {
  packed: SideTable<ObjectRef, Packed> = SideTable.new(),
  large: Map<ObjectRef, Origin> = Map(),
}

// An entry in `large` may outlast its object, but there's at most one for each place in the heap.
inline fn Origins.put(edit self, object: ObjectRef, origin: Origin) {
  Time { events, bytes } = origin.birth
  if origin.bytes < buried and (events | bytes) >> 40 == 0 {
    @packed[object] = Packed {
      low_events: u32.wrap(events),
      low_bytes: u32.wrap(bytes),
      size: u16(origin.bytes),
      high_events: u8(events >> 32),
      high_bytes: u8(bytes >> 32),
    }
  } else {
    @packed[object] = Packed { size: escaped }
    @large[object] = origin
  }
}

inline fn Origins.prefetch(self, object: ObjectRef) { @packed.items.prefetch(Int(object)) }

inline fn Origins.of(self, object: ObjectRef) -> Origin {
  packed = @packed[object]
  if packed.size == escaped { return @large.get(object) else panic("it was put there") }
  birth = Time {
    events: (Int(packed.high_events) << 32) | Int(packed.low_events),
    bytes: (Int(packed.high_bytes) << 32) | Int(packed.low_bytes),
  }

  Origin { bytes: packed.size, birth }
}

// A dead object's record is lent to the collection, which saves it a table of the whole heap.
inline fn Origins.bury(edit self, object: ObjectRef, position: Int) -> Origin {
  origin = @of(object)
  @packed[object] = Packed { low_events: u32(position + 1), size: buried }
  origin
}

inline fn Origins.reach(edit self, object: ObjectRef) -> u32 {
  edit packed = @packed[object]
  grave = packed.low_events * u32(packed.size == buried)
  packed.low_events -= grave
  grave
}

pub type Ledger {
  // The end of the last window.
  pub readonly now: Time = Time {},
  origins: Origins = Origins {},
  dead_origins: List<Origin> = [],
  collector: Collector = Collector(),
}

pub fn Ledger.new() -> Ledger { Ledger {} }

// Adds a window. Calls visit for each of its events that killed something, latest first, with its
// time, the positions of its victims among the graveyard's dead, and the origins of all of those.
pub inline fn Ledger.add(
  edit self,
  event_count: Int,
  script: Script,
  graveyard: Graveyard,
  visit: fn(Time, [u32], [Origin]),
) {
  @origins.packed.items.grow_to(script.object_limit, Packed { size: 0 })
  start = @now
  var total = start.bytes
  for index, each in script.births {
    if script.births.get(index + lookahead) is some(later) { @origins.prefetch(later.object) }
    birth = Time { events: start.events + each.event + 1, bytes: each.total }
    @origins.put(each.object, Origin { bytes: each.total - total, birth })
    total = each.total
  }

  for stamp in graveyard.stamps { @origins.prefetch(stamp.object) }
  @dead_origins.clear()
  for position, object in graveyard.dead { @dead_origins.push(@origins.bury(object, position)) }
  @now = Time { events: start.events + event_count, bytes: total }
  @collector.each_killing(
    graveyard,
    object => @origins.reach(object),
    (stamp, victims) => {
      bytes = if stamp.births == 0 { start.bytes } else { script.births[stamp.births - 1].total }
      visit(Time { events: start.events + stamp.event + 1, bytes }, victims, @dead_origins)
    },
  )
}
