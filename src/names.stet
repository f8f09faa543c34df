// Finds the place in the heap that each of a window's names stands for.
//
// It never looks at the heap, so it can run ahead of the tracker. A number may still stand for a
// dead object here, until that object is released. It's the tracker that refuses a use of one.
import ./events { Events }
import ./heap { ObjectRef, first_object, null, unknown }
import ./id_table { IdTable }
import ./trace { ByteCount, ObjectId }

// How many lookups ahead to fetch from the table of ids.
const lookahead = 24

// `total` is the bytes that the trace has allocated, including these.
pub data Birth { object: ObjectRef, event: u32, total: ByteCount }

pub data Script {
  // Each name's object. They're all below the limit.
  objects: List<ObjectRef> = [],
  object_limit: Int = first_object,
  births: List<Birth> = [],

  // For each allocation, the last object with the same id, which has to be dead.
  predecessors: List<ObjectRef> = [],

  // The event of an allocation that takes the total past the largest Int. It has a predecessor and
  // no birth, and the script ends there.
  overflow: Int? = none,
}

pub type Names {
  ids: IdTable = IdTable(),
  free: List<ObjectRef> = [],
  object_limit: Int = first_object,
  total_bytes: ByteCount = 0,
}

pub fn Names.new() -> Names { Names {} }

pub simd fn Names.resolve(edit self, events: Events, edit script: Script) {
  ids = events.ids[..]
  @make_room(events.newborns.size)
  script.object_limit = @object_limit
  script.objects.grow_to(ids.size, null)
  script.objects.truncate(ids.size)
  script.births.clear()
  script.predecessors.clear()
  script.overflow = none
  edit objects = script.objects[..]
  var births = 0
  for name in 1..ids.size {
    if ids.get(name + lookahead) is some(later) { @ids.prefetch(later) }
    if ids.get(name + lookahead / 2) is some(later) { @ids.prefetch_rest(later) }
    id = ids[name]
    if events.newborns.get(births) is some(newborn) and newborn.name == name {
      @total_bytes = @total_bytes.checked_add(newborn.bytes) else {
        script.predecessors.push(@find(id))
        script.overflow = newborn.event
        break
      }

      object = @free[@free.size - 1 - births]
      births += 1
      objects[name] = object
      @ids.ids[object] = id
      script.predecessors.push(@ids.put(id, object) else unknown)
      script.births.push(Birth { object, event: newborn.event, total: @total_bytes })
    } else {
      objects[name] = @find(id)
    }
  }

  @free.truncate(@free.size - births)
}

fn Names.make_room(edit self, births: Int) {
  missing = max(births - @free.size, 0)
  for place in reverse @object_limit..@object_limit + missing { @free.push(ObjectRef(place)) }
  @object_limit += missing
  @ids.ids.items.grow_to(@object_limit, 0)
  @ids.reserve(births)
}

pub inline fn Names.find(self, id: ObjectId) -> ObjectRef { @ids.find(id) else unknown }

pub fn Names.id_of(self, object: ObjectRef) -> ObjectId { @ids.id_of(object) }

// Forgets dead objects, so that their places can be used again.
pub simd fn Names.release(edit self, dead: [ObjectRef]) {
  for object in dead { @ids.ids.items.prefetch(Int(object)) }
  for index, object in dead {
    if dead.get(index + lookahead) is some(later) { @ids.prefetch(@ids.id_of(later)) }
    @ids.remove(object)
  }

  @free.extend(dead)
}
