// The traced program's heap: its objects, their fields and its roots.
//
// Objects and fields live in two arenas, and link to each other by 32-bit indexes. A dead object
// stays, with its fields, until a collection frees it and its place can be used again.
import ./trace { FieldId }

// An object with more fields than this has them in a hash table, as well as in its list.
const max_scanned_fields = 8

pub type ObjectRef = index of Heap.objects
pub type FieldRef = index of Heap.fields

pub const null = ObjectRef(0)

// This stands for an id that no object has. It's never alive.
pub const unknown = ObjectRef(1)
pub const first_object = 2

pub type Object {
  is_rooted: Bool = false,
  field_count: u32 = 0,
  pub readonly first_field: FieldRef? = none,
  is_freed: Bool = false,
}

// A field exists from the first store to it, so the unused parts of an array cost nothing.
pub type Field { id: FieldId, pub readonly target: ObjectRef? = none, pub readonly next: FieldRef? }

pub type Heap {
  pub readonly objects: List<Object> = [],
  pub readonly fields: List<Field> = [],

  // The objects that haven't been freed, oldest first.
  pub readonly in_use: List<ObjectRef> = [],
  free_fields: List<FieldRef> = [],
  pub readonly roots: Map<ObjectRef, Int> = Map(),
  hashed_fields: Map<(ObjectRef, FieldId), FieldRef> = Map(),
}

pub fn Heap.new() -> Heap { Heap {} }

// Counts the objects and fields that haven't been freed.
pub fn Heap.size(self) -> Int { @in_use.size + @fields.size - @free_fields.size }

pub fn Heap.is_rooted(self, object: ObjectRef) -> Bool { object.is_rooted }

// Adds an object that nothing refers to.
pub fn Heap.allocate(edit self, object: ObjectRef) {
  @objects.grow_to(Int(object) + 1, Object {})
  @objects[object] = Object {}
  @in_use.push(object)
}

pub fn Heap.add_roots(edit self, object: ObjectRef, count: Int) {
  @roots.get_or_insert(object, 0) += count
  object.is_rooted = true
}

pub fn Heap.remove_root(edit self, object: ObjectRef) {
  edit count = @roots.get(object) else panic("a root held it")
  count -= 1
  if count == 0 {
    @roots.swap_remove(object)
    object.is_rooted = false
  }
}

pub fn Heap.set_field(edit self, field: FieldRef, target: ObjectRef?) { field.target = target }

// Returns an object's field, which starts out null.
pub fn Heap.field(edit self, owner: ObjectRef, id: FieldId) -> FieldRef {
  if @find_field(owner, id) is some(found) { return found }

  field = FieldRef(place(edit @fields, @free_fields.pop(), Field { id, next: owner.first_field }))
  owner.first_field = field
  owner.field_count += 1
  if owner.field_count == max_scanned_fields + 1 {
    var at = owner.first_field
    while at is some(each) {
      @hashed_fields[(owner, each.id)] = each
      at = each.next
    }
  } else if owner.field_count > max_scanned_fields {
    @hashed_fields[(owner, id)] = field
  }

  field
}

fn Heap.find_field(self, owner: ObjectRef, id: FieldId) -> FieldRef? {
  if owner.field_count > max_scanned_fields { return try @hashed_fields.get((owner, id)) }
  var field = try owner.first_field
  while field.id != id { field = try field.next }
  field
}

// Calls visit with each of an object's fields that isn't null, and the object that it points at.
pub inline fn Heap.each_reference(self, owner: ObjectRef, visit: fn(FieldRef, ObjectRef)) {
  var at = owner.first_field
  while at is some(field) {
    if field.target is some(target) { visit(field, target) }
    at = field.next
  }
}

pub fn Heap.unreachable(self) -> List<ObjectRef> {
  var is_seen = SideTable<ObjectRef, Bool>.filled(@objects, false), stack = @roots.keys()
  while stack.pop() is some(object) {
    if replace(edit is_seen[object], true) { continue }
    @each_reference(object, (_, target) => stack.push(target))
  }

  @in_use.filter(object => not is_seen[object])
}

// Frees objects that no remaining object refers to. This stamps nothing, because the references
// that they held stopped counting when they died.
pub fn Heap.free(edit self, dead: [ObjectRef]) {
  for object in dead {
    var at = object.first_field
    while at is some(field) {
      if object.field_count > max_scanned_fields { @hashed_fields.swap_remove((object, field.id)) }
      @free_fields.push(field)
      at = field.next
    }

    object.is_freed = true
  }

  @in_use.retain(object => not @objects[object].is_freed)
}

// Puts an item in a vacant place if there's one, or else at the end, and returns its position.
fn place<T, I: Index>(edit arena: List<T>, vacant: I?, take item: T) -> Int {
  if vacant is some(index) {
    arena[Int(index)] = item
    return Int(index)
  }

  arena.push(item)
  arena.size - 1
}
