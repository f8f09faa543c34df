// A heap's objects, fields and roots, where each field has a place that others can link to.
//
// Objects and fields live in two arenas, and link to each other by 32-bit indexes. A dead object
// stays, with its fields, until a collection frees it and its place can be used again.
import ./heap { ObjectRef }
import ./trace { FieldId }

// An object with more fields than this has them in a hash table, as well as in its list.
const max_scanned_fields = 8

pub type FieldRef = index of Graph.fields

pub type Object {
  is_rooted: Bool = false,
  field_count: u32 = 0,
  pub readonly first_field: FieldRef? = none,
  is_freed: Bool = false,
}

// A field exists from the first store to it, so the unused parts of an array cost nothing. One
// that's null may be dropped by a collection.
pub type Field { id: FieldId, pub readonly target: ObjectRef? = none, pub readonly next: FieldRef? }

// How many roots hold an object, and which `add_root` began that, counting from the first.
pub type Hold { count: Int = 0, since: Int }

pub type Graph {
  pub readonly objects: SideTable<ObjectRef, Object> = SideTable.new(),
  pub readonly fields: List<Field> = [],

  // The objects that haven't been freed, oldest first.
  pub readonly in_use: List<ObjectRef> = [],
  free_fields: List<FieldRef> = [],
  pub readonly roots: Map<ObjectRef, Hold> = Map(),
  roots_added: Int = 0,
  hashed_fields: Map<(ObjectRef, FieldId), FieldRef> = Map(),

  // How many fields were left when the null ones were last dropped.
  kept_fields: Int = 0,
}

pub fn Graph.new() -> Graph { Graph {} }

pub fn Graph.is_rooted(self, object: ObjectRef) -> Bool { @objects[object].is_rooted }

// Adds an object that nothing refers to.
pub fn Graph.allocate(edit self, object: ObjectRef) {
  @objects.items.grow_to(Int(object) + 1, Object {})
  @objects[object] = Object {}
  @in_use.push(object)
}

pub fn Graph.add_root(edit self, object: ObjectRef) {
  @roots_added += 1
  @roots.get_or_insert(object, Hold { since: @roots_added }).count += 1
  @objects[object].is_rooted = true
}

pub fn Graph.remove_root(edit self, object: ObjectRef) {
  edit hold = @roots.get(object) else panic("a root held it")
  hold.count -= 1
  if hold.count == 0 {
    @roots.swap_remove(object)
    @objects[object].is_rooted = false
  }
}

pub fn Graph.longest_rooted_first(self) -> List<ObjectRef> {
  @roots.entry_list().sorted_by(entry => entry.value.since).map(entry => entry.key)
}

pub fn Graph.set_field(edit self, field: FieldRef, target: ObjectRef?) { field.target = target }

// Returns an object's field, which starts out null.
pub fn Graph.field(edit self, owner: ObjectRef, id: FieldId) -> FieldRef {
  if @find_field(owner, id) is some(found) { return found }

  field = FieldRef(place(edit @fields, @free_fields.pop(), Field { id, next: none }))
  @attach(owner, field)
  field
}

fn Graph.attach(edit self, owner: ObjectRef, field: FieldRef) {
  field.next = replace(edit @objects[owner].first_field, field)
  @objects[owner].field_count += 1
  if @objects[owner].field_count == max_scanned_fields + 1 {
    var at = @objects[owner].first_field
    while at is some(each) {
      @hashed_fields[(owner, each.id)] = each
      at = each.next
    }
  } else if @objects[owner].field_count > max_scanned_fields {
    @hashed_fields[(owner, field.id)] = field
  }
}

fn Graph.find_field(self, owner: ObjectRef, id: FieldId) -> FieldRef? {
  if @objects[owner].field_count > max_scanned_fields { return try @hashed_fields.get((owner, id)) }
  var field = try @objects[owner].first_field
  while field.id != id { field = try field.next }
  field
}

// Calls visit with each of an object's fields that isn't null, and the object that it points at.
pub inline fn Graph.each_reference(self, owner: ObjectRef, visit: fn(FieldRef, ObjectRef)) {
  var at = @objects[owner].first_field
  while at is some(field) {
    if field.target is some(target) { visit(field, target) }
    at = field.next
  }
}

// Frees objects that no remaining object refers to, along with their fields.
pub fn Graph.free(edit self, dead: [ObjectRef]) {
  for object in dead {
    @drop_fields(object, _ => true)
    @objects[object].is_freed = true
  }

  @in_use.retain(object => not @objects[object].is_freed)

  // Without this, a live object would keep every field that the trace had ever written to.
  if @field_count() > 2 * @kept_fields {
    for index in 0..@in_use.size { @drop_fields(@in_use[index], field => field.target is none) }
    @kept_fields = @field_count()
  }
}

pub fn Graph.field_count(self) -> Int { @fields.size - @free_fields.size }

inline fn Graph.drop_fields(edit self, owner: ObjectRef, is_dropped: fn(Field) -> Bool) {
  was_hashed = replace(edit @objects[owner].field_count, 0) > max_scanned_fields
  var kept = List<FieldRef>(), at = @objects[owner].first_field.take()
  while at is some(field) {
    if was_hashed { @hashed_fields.swap_remove((owner, field.id)) }
    if is_dropped(@fields[field]) { @free_fields.push(field) } else { kept.push(field) }
    at = field.next
  }

  for field in reverse kept { @attach(owner, field) }
}

// Puts an item in a vacant place if there's one, or else at the end, and returns its position.
fn place<T, I: Index>(edit arena: List<T>, vacant: I?, take item: T) -> Int {
  if vacant is some(index) {
    arena[Int(index)] = item
    return Int(index)
  }

  arena.push(item)
  arena.size - 1
}
