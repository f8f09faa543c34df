// Replays a trace's events on a heap, and reports the deaths whenever it's asked to collect.
import ./heap { Heap, ObjectRef, Time }
import ./liveness { Liveness }
import ./merlin { Collector }
import ./trace { Allocation, ByteCount, Event, ObjectId, RootId, Store }

// Both times are just after their events. So a death that an allocation causes, by replacing what a
// root held, comes after that allocation's bytes.
pub data Death { object: ObjectId, bytes: ByteCount, birth: Time, time: Time }

// A dead object is forgotten once it's collected, so not_alive can't say whether it ever existed.
pub type Misuse = not_alive(ObjectId) | still_alive(ObjectId) | too_many_bytes

pub fn Misuse.message(self) -> Text {
  match self {
    :not_alive(object) => "object {object} is dead, or was never allocated"
    :still_alive(object) => "object {object} is allocated again while it's still alive"
    :too_many_bytes => "the allocations add up to more than {Int.max_value()} bytes"
  }
}

pub type Tracker {
  pub readonly now: Time = Time {},
  heap: Heap = Heap(),
  liveness: Liveness = Liveness(),
  collector: Collector = Collector(),

  // The bytes that had been allocated after each event since the last collection.
  recent_bytes: List<ByteCount> = [],
}

pub fn Tracker.new() -> Tracker { Tracker {} }

// An event that's refused leaves the heap and the time as they were.
pub fn Tracker.apply(edit self, event: Event) fails Misuse {
  number = @now.events + 1
  match event {
    :alloc(allocation) => @allocate(allocation, number)
    :store(store) => @store(store, number)
    :root(change) => @set_root(change.root, @use_target(change.target), number)
  }

  @now.events = number
  @recent_bytes.push(@now.bytes)
}

fn Tracker.allocate(edit self, allocation: Allocation, event: Int) {
  if @find_alive(allocation.object) is not none { fail Misuse.still_alive(allocation.object) }
  @now.bytes = @now.bytes.checked_add(allocation.bytes) else fail Misuse.too_many_bytes
  birth = Time { events: event, bytes: @now.bytes }
  object = @heap.allocate(allocation.object, allocation.bytes, birth)
  @liveness.add_object(object)
  @set_root(allocation.root, object, event)
}

fn Tracker.store(edit self, store: Store, event: Int) {
  owner = @use(store.object)
  target = @use_target(store.target)
  field = @heap.field(owner, store.field)
  if @heap.fields[field].target is some(loser) { @liveness.remove_reference(field, loser) }
  if target is some(object) { @liveness.add_reference(owner, field, object) }
  @heap.set_field(field, target, event)
}

fn Tracker.set_root(edit self, root: RootId, target: ObjectRef?, event: Int) {
  if target is some(object) { @liveness.add_root(object) }
  @heap.set_root(root, target, event)
}

fn Tracker.find_alive(edit self, id: ObjectId) -> ObjectRef? {
  object = try @heap.find(id)
  if @liveness.is_alive(@heap, object) { object } else { none }
}

fn Tracker.use(edit self, id: ObjectId) -> ObjectRef {
  @find_alive(id) else fail Misuse.not_alive(id)
}

fn Tracker.use_target(edit self, target: ObjectId?) -> ObjectRef? { @use(try target) }

// Returns every death since the last collection, earliest first. The objects that died at the same
// event are in the order that they were allocated.
pub fn Tracker.collect(edit self) -> List<Death> {
  dead = @collector.find_dead(@heap)
  first_event = @now.events - @recent_bytes.size + 1
  var deaths = List<Death>()
  for each in reverse dead {
    @liveness.retire(@heap, each.object)
    object = @heap.objects[each.object]
    time = Time { events: each.event, bytes: @recent_bytes[each.event - first_event] }
    deaths.push(Death { object: object.id, bytes: object.bytes, birth: object.birth, time })
  }

  deaths.sort_by(death => (death.time.events, death.birth.events))
  @heap.free(dead.map(each => each.object))
  @recent_bytes.clear()
  deaths
}

pub fn Tracker.heap_size(self) -> Int { @heap.size() }
