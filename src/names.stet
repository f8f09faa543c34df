// Turns a window's events into steps, which name objects by their places in the heap.
//
// It never looks at the heap, so it can run ahead of the tracker. A number may still stand for a
// dead object here, until that object is released. It's the tracker that refuses a use of one.
import ./heap { ObjectRef, first_object, null, unknown }
import ./id_table { IdTable }
import ./scanner { PackedEvent }
import ./trace { ByteCount, ObjectId }
import ./window { Window }

// How many lookups ahead to fetch from the table of ids.
const lookahead = 16

// This many events are resolved together, so that their lookups stay in the fastest cache.
const run_size = 512
const recent_bits = 11

// `overflow` is an allocation that takes the total past the largest Int.
pub type StepKind = alloc | store | root | overflow

// A store's subject is the owner of the field. An allocation's is the last object with the same id,
// which has to be dead, and its target is the new object. The place is packed as in the window.
pub data Step {
  kind: StepKind,
  subject: ObjectRef = null,
  target: ObjectRef = null,
  place: u32 = 0,
}

// `total` is the bytes that the trace has allocated, including these.
pub data Birth { object: ObjectRef, event: u32, total: ByteCount }

// Every object is below `object_limit`.
pub data Script {
  object_limit: Int = first_object,
  steps: List<Step> = [],
  births: List<Birth> = [],
  stores: Int = 0,
}

type Purpose = subject | target | birth
data Lookup { id: ObjectId = 0, event: u32 = 0, purpose: Purpose = :birth }

pub type Names {
  ids: IdTable = IdTable(),
  free: List<ObjectRef> = [],
  object_limit: Int = first_object,
  total_bytes: ByteCount = 0,

  // For each value of recent_index, the last object that was allocated with such an id.
  recent: [ObjectRef; 1 << recent_bits] = [unknown; 1 << recent_bits],
  lookups: List<Lookup> = [],
}

pub fn Names.new() -> Names { Names {} }

inline fn recent_index(id: ObjectId) -> Int {
  Int((id *% 0x9e37_79b9_7f4a_7c15) >> (64 - recent_bits))
}

// Writes a step for each event, and stops after any that overflows.
pub fn Names.resolve(edit self, window: Window, edit script: Script) {
  count = window.events.size
  script.steps.grow_to(count, Step { kind: :alloc })
  script.steps.truncate(count)
  script.births.clear()
  script.stores = 0
  for start in 0..count by run_size {
    end = min(start + run_size, count)
    @make_room(end - start)
    script.object_limit = @object_limit
    (lookups, stores) = @resolve_recent(window.events[start..end], edit script.steps[start..end])
    script.stores += stores
    if @look_up(
      lookups,
      window.events[start..end],
      start,
      edit script.steps[start..end],
      edit script.births,
    ) is some(overflow) {
      return script.steps.truncate(start + overflow + 1)
    }
  }
}

fn Names.make_room(edit self, events: Int) {
  @lookups.grow_to(2 * events + lookahead, Lookup {})
  if @free.size >= events { return }
  for place in reverse @object_limit..@object_limit + events { @free.push(ObjectRef(place)) }
  @object_limit += events
  @ids.ids.items.grow_to(@object_limit, 0)
}

// Most events only name objects that were allocated just before. This writes the steps as if they
// all did, and lists the lookups that will put that right. It returns how many, and how many
// stores.
simd fn Names.resolve_recent(edit self, events: [PackedEvent], edit steps: [Step]) -> (Int, Int) {
  require events.size == steps.size, events.size <= run_size

  edit ids = @ids.ids.items[..]
  edit lookups = @lookups[..]
  var count = 0, stores = 0, free = @free.size
  for index, each in events {
    event = u32(index)
    var subject = null, target = null, kind = StepKind.root
    if each.kind is :store | :store_null {
      kind = :store
      stores += 1
      subject = @recent[recent_index(each.object)]
      lookups[count] = Lookup { id: each.object, event, purpose: :subject }
      count += Int(ids[Int(subject)] != each.object)
    } else if each.kind is :alloc {
      kind = :alloc
      free -= 1
      target = @free[free]
      ids[Int(target)] = each.object
      @recent[recent_index(each.object)] = target
      lookups[count] = Lookup { id: each.object, event, purpose: :birth }
      count += 1
    }

    if each.kind is :store | :root {
      target = @recent[recent_index(each.value)]
      lookups[count] = Lookup { id: each.value, event, purpose: :target }
      count += Int(ids[Int(target)] != each.value)
    }

    steps[index] = Step { kind, subject, target, place: each.place }
  }

  @free.truncate(free)
  (count, stores)
}

// Finishes a run that begins at event `start`. If a step overflows, it stops and returns which.
simd fn Names.look_up(
  edit self,
  count: Int,
  events: [PackedEvent],
  start: Int,
  edit steps: [Step],
  edit births: List<Birth>,
) -> Int? {
  require events.size == steps.size

  @ids.reserve(events.size)
  lookups = @lookups[..count + lookahead]
  for early in lookups[..min(count, lookahead)] { @ids.prefetch(early.id) }
  for index in 0..count {
    @ids.prefetch(lookups[index + lookahead].id)
    Lookup { id, event, purpose } = lookups[index]
    edit step = steps[event]
    if purpose is :birth {
      @total_bytes = @total_bytes.checked_add(Int(events[event].value)) else {
        step = Step { kind: :overflow, subject: @find(id) }
        return event
      }

      step.subject = @ids.put(id, step.target) else unknown
      births.push(Birth { object: step.target, event: u32(start + event), total: @total_bytes })
    } else {
      found = @find(id)
      step.subject = if purpose is :subject { found } else { step.subject }
      step.target = if purpose is :subject { step.target } else { found }
    }
  }

  none
}

pub inline fn Names.find(self, id: ObjectId) -> ObjectRef { @ids.find(id) else unknown }

pub fn Names.id_of(self, object: ObjectRef) -> ObjectId { @ids.id_of(object) }

// Forgets dead objects, so that their places can be used again.
pub simd fn Names.release(edit self, dead: [ObjectRef]) {
  for index, object in dead {
    if dead.get(index + lookahead) is some(later) { @ids.prefetch(@ids.id_of(later)) }
    @ids.remove(object)
  }

  @free.extend(dead)
}
