// The traced program's heap: its objects, their fields and its roots.
//
// Objects and fields live in two arenas, and link to each other by 32-bit indexes. A dead object
// stays, with its fields, until a collection frees it and its place can be used again.
import ./id_table { IdTable }
import ./trace { ByteCount, FieldId, ObjectId, RootId }

// An object with more fields than this has them in a hash table, as well as in its list.
const max_scanned_fields = 8

pub type ObjectRef = index of Heap.objects
pub type FieldRef = index of Heap.fields

// A moment in the trace, on both of the clocks that lifetimes are measured by.
pub data Time { events: Int = 0, bytes: ByteCount = 0 }

pub type Object {
  pub readonly id: ObjectId,
  pub readonly bytes: ByteCount,
  pub readonly birth: Time,

  // The last event at which it lost a reference, or 0 if it never has.
  pub readonly stamp: Int = 0,
  root_count: u32 = 0,
  field_count: u32 = 0,
  pub readonly first_field: FieldRef? = none,
  is_freed: Bool = false,
}

// A field exists from the first store to it, so the unused parts of an array cost nothing.
pub type Field { id: FieldId, pub readonly target: ObjectRef? = none, pub readonly next: FieldRef? }

pub type Heap {
  pub readonly objects: List<Object> = [],
  pub readonly fields: List<Field> = [],

  // The objects that haven't been freed, oldest first.
  pub readonly in_use: List<ObjectRef> = [],
  free_objects: List<ObjectRef> = [],
  free_fields: List<FieldRef> = [],
  by_id: IdTable = IdTable(),
  pub readonly roots: Map<RootId, ObjectRef> = Map(),
  hashed_fields: Map<(ObjectRef, FieldId), FieldRef> = Map(),
}

pub fn Heap.new() -> Heap { Heap {} }

// Counts the objects and fields that haven't been freed.
pub fn Heap.size(self) -> Int { @in_use.size + @fields.size - @free_fields.size }

// Returns the newest object with this id, unless it has been freed.
pub fn Heap.find(self, id: ObjectId) -> ObjectRef? { @by_id.find(id) }

pub fn Heap.is_rooted(self, object: ObjectRef) -> Bool { object.root_count > 0 }

// Adds an object that nothing refers to. It takes over the id from any older object.
pub fn Heap.allocate(edit self, id: ObjectId, bytes: ByteCount, birth: Time) -> ObjectRef {
  object = ObjectRef(place(edit @objects, @free_objects.pop(), Object { id, bytes, birth }))
  @in_use.push(object)
  _ = @by_id.put(id, object)
  object
}

// Points a root at the target, and stamps the object that loses the reference.
pub fn Heap.set_root(edit self, root: RootId, target: ObjectRef?, event: Int) {
  previous = if target is some(object) {
    object.root_count += 1
    @roots.put(root, object)
  } else {
    @roots.swap_remove(root)
  }

  if previous is some(loser) {
    loser.root_count -= 1
    loser.stamp = event
  }
}

// Points a field at the target, and stamps the object that loses the reference.
pub fn Heap.set_field(edit self, field: FieldRef, target: ObjectRef?, event: Int) {
  if field.target is some(loser) { loser.stamp = event }
  field.target = target
}

// Returns an object's field, which starts out null.
pub fn Heap.field(edit self, owner: ObjectRef, id: FieldId) -> FieldRef {
  if @find_field(owner, id) is some(found) { return found }

  field = FieldRef(place(edit @fields, @free_fields.pop(), Field { id, next: owner.first_field }))
  owner.first_field = field
  owner.field_count += 1
  if owner.field_count == max_scanned_fields + 1 {
    var at = owner.first_field
    while at is some(each) {
      @hashed_fields[(owner, each.id)] = each
      at = each.next
    }
  } else if owner.field_count > max_scanned_fields {
    @hashed_fields[(owner, id)] = field
  }

  field
}

fn Heap.find_field(self, owner: ObjectRef, id: FieldId) -> FieldRef? {
  if owner.field_count > max_scanned_fields { return try @hashed_fields.get((owner, id)) }
  var field = try owner.first_field
  while field.id != id { field = try field.next }
  field
}

// Calls visit with each of an object's fields that isn't null, and the object that it points at.
pub inline fn Heap.each_reference(self, owner: ObjectRef, visit: fn(FieldRef, ObjectRef)) {
  var at = owner.first_field
  while at is some(field) {
    if field.target is some(target) { visit(field, target) }
    at = field.next
  }
}

// Frees objects that no remaining object refers to. This stamps nothing, because the references
// that they held stopped counting when they died.
pub fn Heap.free(edit self, dead: [ObjectRef]) {
  for object in dead {
    @by_id.remove(object)
    var at = object.first_field
    while at is some(field) {
      if object.field_count > max_scanned_fields { @hashed_fields.swap_remove((object, field.id)) }
      @free_fields.push(field)
      at = field.next
    }

    object.is_freed = true
    @free_objects.push(object)
  }

  @in_use.retain(object => not @objects[object].is_freed)
}

// Puts an item in a vacant place if there's one, or else at the end, and returns its position.
fn place<T, I: Index>(edit arena: List<T>, vacant: I?, take item: T) -> Int {
  if vacant is some(index) {
    arena[Int(index)] = item
    return Int(index)
  }

  arena.push(item)
  arena.size - 1
}
