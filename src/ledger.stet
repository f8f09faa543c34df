// Remembers each object's size and birth, and dates its death at the next collection.
import ./heap { ObjectRef }
import ./merlin { Collector, Graveyard }
import ./names { Script }
import ./origins { Origin, Origins, Time }
import ./trace { ByteCount }

// How many births ahead to fetch.
const lookahead = 16

// An event of a window that killed something.
pub data Killing {
  event: u32,
  time: Time,

  // Its victims' positions among the window's dead, which the two slices below list.
  victims: [u32],
  dead: [ObjectRef],
  origins: [Origin],
}

pub type Ledger {
  // The end of the last window.
  pub readonly now: Time = Time {},
  origins: Origins = Origins(),
  dead_origins: List<Origin> = [],
  collector: Collector = Collector(),
}
  claim @origins.has_no_graves()

pub fn Ledger.new() -> Ledger { Ledger {} }

// Adds a window. Calls visit for each of its events that killed something, latest first.
pub inline fn Ledger.add(
  edit self,
  event_count: Int,
  script: Script,
  graveyard: Graveyard,
  visit: fn(Killing),
) {
  // Every dead object has been dated, and none is listed twice.
  claim every position in 0..graveyard.dead.size { graveyard.last_stamp(position) >= 0 }
  claim graveyard.lists_each_once()

  @origins.grow_to(script.object_limit)
  start = @now
  each_birth(script, start, (index, origin) => {
    if script.births.get(index + lookahead) is some(later) { @origins.prefetch(later.object) }
    @origins.put(script.births[index].object, origin)
  })

  for stamp in graveyard.stamps { @origins.prefetch(stamp.object) }
  @dead_origins.clear()
  for position, object in graveyard.dead { @dead_origins.push(@origins.bury(object, position)) }

  @now = Time {
    events: start.events + event_count,
    bytes: bytes_after(script, start, script.births.size),
  }

  @collector.prepare(graveyard)
  var undated = graveyard.dead.size
  for index, stamp in reverse graveyard.stamps {
    invariant graveyard.is_dated_from(index, @origins), undated == @origins.undated_count()

    count = @collector.push_stamp(graveyard, index, edit @origins)
    if count == 0 { continue }
    undated -= count
    bytes = bytes_after(script, start, stamp.births)
    visit(Killing {
      event: stamp.event,
      time: Time { events: start.events + stamp.event + 1, bytes },
      victims: @collector.queue[..count],
      dead: graveyard.dead,
      origins: @dead_origins,
    })
  }

  if undated != 0 { panic("some stamp leads to every dead object") }
}

// Calls visit with the position and the origin of each of a window's births, in order. `start` is
// the end of the window before it.
pub inline fn each_birth(script: Script, start: Time, visit: fn(Int, Origin)) {
  var total = start.bytes
  for index, each in script.births {
    birth = Time { events: start.events + each.event + 1, bytes: each.total }
    visit(index, Origin { bytes: each.total - total, birth })
    total = each.total
  }
}

// Returns the bytes that the trace has allocated, after this many of a window's births.
inline fn bytes_after(script: Script, start: Time, births: Int) -> ByteCount {
  if births == 0 { start.bytes } else { script.births[births - 1].total }
}
