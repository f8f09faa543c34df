// Replays a trace's steps on a heap, refuses a use of a dead object, and finds the dead for each
// collection.
import ./heap { Heap, ObjectRef, null, unknown }
import ./liveness { Liveness }
import ./merlin { Graveyard, Stamp }
import ./names { Script }
import ./trace { ObjectId }
import ./window { Window }

// A dead object is forgotten once it's collected, so not_alive can't say whether it ever existed.
pub type Misuse = not_alive(ObjectId) | still_alive(ObjectId) | too_many_bytes

pub fn Misuse.message(self) -> Text {
  match self {
    :not_alive(object) => "object {object} is dead, or was never allocated"
    :still_alive(object) => "object {object} is allocated again while it's still alive"
    :too_many_bytes => "the allocations add up to more than {Int.max_value()} bytes"
  }
}

pub data Refusal { event: Int, misuse: Misuse }

pub type Tracker { heap: Heap = Heap(), liveness: Liveness = Liveness() }

pub fn Tracker.new() -> Tracker { Tracker {} }

// Stamps each object that loses a reference. A step that's refused changes nothing.
pub fn Tracker.replay(edit self, window: Window, script: Script, edit graveyard: Graveyard)
    fails Refusal {
  var births: u32 = 0
  for event, step in script.steps {
    ids = window.events[event]
    loser = match step {
      :alloc(new) => {
        if @is_alive(new.namesake) { fail Refusal { event, misuse: :still_alive(ids.object) } }
        births += 1
        @heap.allocate(new.object)
        @liveness.add_object(new.object)
        @set_root(new.object, new.loser)
      }
      :store(store) => {
        if not @is_alive(store.owner) { fail Refusal { event, misuse: :not_alive(ids.object) } }
        if store.target != null and not @is_alive(store.target) {
          fail Refusal { event, misuse: :not_alive(ids.value) }
        }

        @store(store.owner, window.place_of(event), store.target)
      }
      :root(change) => {
        if change.target != null and not @is_alive(change.target) {
          fail Refusal { event, misuse: :not_alive(ids.object) }
        }

        @set_root(change.target, change.loser)
      }
      :overflow(namesake) => fail Refusal {
        event,
        misuse: if @is_alive(namesake) { :still_alive(ids.object) } else { :too_many_bytes },
      }
    }

    if loser != null {
      graveyard.stamps.push(Stamp { object: loser, event: u32(event), births })
    }
  }
}

fn Tracker.store(edit self, owner: ObjectRef, id: u64, target: ObjectRef) -> ObjectRef {
  field = @heap.field(owner, id)
  loser = @heap.fields[field].target else null
  if loser != null { @liveness.remove_reference(field, loser) }
  if target != null { @liveness.add_reference(owner, field, target) }
  @heap.set_field(field, if target == null { none } else { target })
  loser
}

fn Tracker.set_root(edit self, target: ObjectRef, loser: ObjectRef) -> ObjectRef {
  if target != null {
    @liveness.add_root(target)
    @heap.add_roots(target, 1)
  }

  if loser != null { @heap.remove_root(loser) }
  loser
}

fn Tracker.is_alive(edit self, object: ObjectRef) -> Bool {
  object != unknown and @liveness.is_alive(@heap, object)
}

// Moves every dead object to the graveyard.
pub fn Tracker.collect(edit self, edit graveyard: Graveyard) {
  graveyard.dead = @heap.unreachable()
  for object in graveyard.dead {
    @liveness.retire(@heap, object)
    @heap.each_reference(object, (_, target) => graveyard.targets.push(target))
    graveyard.bounds.push(u32(graveyard.targets.size))
  }

  @heap.free(graveyard.dead)
}

pub fn Tracker.heap_size(self) -> Int { @heap.size() }
