// Turns a window's events into steps, which name objects by their places in the heap.
//
// It never looks at the heap, so it can run ahead of the tracker. A number may still stand for a
// dead object here, until that object is released. It's the tracker that refuses a use of one.
import hint
import ./heap { ObjectRef, first_object, null, unknown }
import ./id_table { IdTable }
import ./trace { ByteCount, ObjectId, RootId }
import ./window { Window }

// How many events ahead to fetch from the table of ids.
const lookahead = 24

// Roots below this are kept in an array, and the rest in a Map.
const small_roots = 256

// `overflow` is an allocation that takes the total past the largest Int.
pub type StepKind = alloc | store | root | overflow

// A store's subject is the owner of the field. An allocation's is the last object with the same id,
// which has to be dead, and its target is the new object.
pub type Step {
  pub readonly kind: StepKind,
  pub readonly subject: ObjectRef = null,
  pub readonly target: ObjectRef = null,
  detail: u32 = 0,
}

// A store's field, packed as it is in the window.
pub inline fn Step.field(self) -> u32 { @detail }

// What the root held before, in any other step.
pub inline fn Step.loser(self) -> ObjectRef { ObjectRef(@detail) }

// `total` is the bytes that the trace has allocated, including these.
pub data Birth { object: ObjectRef, event: u32, total: ByteCount }

pub data Script { steps: List<Step> = [], births: List<Birth> = [], stores: Int = 0 }

pub type Names {
  ids: IdTable = IdTable(),
  free: List<ObjectRef> = [],
  never_used: Int = first_object,
  roots: [ObjectRef; small_roots] = [null; small_roots],
  large_roots: Map<RootId, ObjectRef> = Map(),
  total_bytes: ByteCount = 0,
}

pub fn Names.new() -> Names { Names {} }

// Writes a step for each event, and stops after any that overflows.
pub simd fn Names.resolve(edit self, window: Window, edit script: Script) {
  script.steps.clear()
  script.births.clear()
  script.stores = 0
  for index, event in window.events {
    if window.events.get(index + lookahead) is some(later) {
      @ids.prefetch(later.object)
      @ids.prefetch(later.value)
    }

    match event.kind {
      :store | :store_null => {
        subject = @find(event.object)
        target = if event.kind is :store { @find(event.value) } else { null }
        script.steps.push(Step { kind: :store, subject, target, detail: event.place })
        script.stores += 1
      }
      :alloc => {
        @total_bytes = @total_bytes.checked_add(Int(event.value))
          else return script.steps.push(Step { kind: :overflow, subject: @find(event.object) })
        target = @free.pop() else ObjectRef(replace(edit @never_used, @never_used + 1))
        subject = @ids.put(event.object, target) else unknown
        loser = @set_root(window.unpack_place(index, event.place), target)
        script.steps.push(Step { kind: :alloc, subject, target, detail: u32(Int(loser)) })
        script.births.push(Birth { object: target, event: u32(index), total: @total_bytes })
      }
      :root | :root_null => {
        target = if event.kind is :root { @find(event.object) } else { null }
        loser = @set_root(window.unpack_place(index, event.place), target)
        script.steps.push(Step { kind: :root, target, detail: u32(Int(loser)) })
      }
    }
  }
}

pub inline fn Names.find(self, id: ObjectId) -> ObjectRef { @ids.find(id) else unknown }

// Returns what the root held.
inline fn Names.set_root(edit self, root: RootId, target: ObjectRef) -> ObjectRef {
  if root < small_roots {
    replace(edit @roots[Int(root)], target)
  } else {
    @set_large_root(root, target)
  }
}

fn Names.set_large_root(edit self, root: RootId, target: ObjectRef) -> ObjectRef {
  hint.no_inline()
  (if target == null { @large_roots.swap_remove(root) } else { @large_roots.put(root, target) })
    else null
}

pub fn Names.id_of(self, object: ObjectRef) -> ObjectId { @ids.id_of(object) }

// Forgets dead objects, so that their places can be used again.
pub simd fn Names.release(edit self, dead: [ObjectRef]) {
  for index, object in dead {
    if dead.get(index + lookahead) is some(later) { @ids.prefetch(@ids.id_of(later)) }
    @ids.remove(object)
  }

  @free.extend(dead)
}
