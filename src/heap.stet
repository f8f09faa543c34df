// The traced program's heap, which can find its dead objects without tracing the live ones.
//
// Each object has a rank, which starts out as the order of its birth. A reference *supports* its
// target if it comes from a root, or from an object of lower rank. Supports can't form a cycle, so
// as long as every object has one, they all lead back to roots.
//
// An object that loses its last support is a *suspect*. A sweep takes away the suspects'
// references, and then those of any object that this leaves unsupported. If something else still
// refers to one of them, it's revived with a new rank, along with all that it leads to. The rest
// are dead.
//
// These hold for every object that hasn't been swept away:
// - Its counts cover the roots, and the fields of all such objects.
// - If it has no support, it's listed as a suspect, and its rank is at least `least_suspect`.
part usual_steps

import ./events { Step, StepKind }
import ./field_table { FieldTable }
import ./merlin { Graveyard, Stamp }
import ./names { Script }
import ./trace { FieldId, RootId }

pub type ObjectRef = index of Heap.objects

pub const null = ObjectRef(0)

// This stands for an id that no object has. It's never alive.
pub const unknown = ObjectRef(1)
pub const first_object = 2

const dead_rank = 0
const null_rank = 1

// An object's first four fields are in its own record, as long as their ids are below this.
const small_fields = 254
const in_table = u32.max_value()
const rooted_size = 1024

// Roots below this are kept in an array, and the rest in a Map.
const small_roots = 256

// Each byte of `keys`, from the lowest, is 1 more than the id of the field in `targets`, or 0 if
// that's unused. If `keys` is in_table, the first target is the position of the object's table.
type Object {
  rank: u32 = dead_rank,
  keys: u32 = 0,
  supports: u32 = 0,
  references: u32 = 0,
  targets: [ObjectRef; 4] = [null; 4],
}

pub type Heap {
  objects: List<Object> = [Object { rank: null_rank }, Object {}],
  tables: List<FieldTable> = [],
  free_tables: List<Int> = [],
  roots: [ObjectRef; small_roots] = [null; small_roots],
  large_roots: Map<RootId, ObjectRef> = Map(),
  suspects: List<ObjectRef> = [],
  least_suspect: Int = Int.max_value(),
  last_rank: Int = null_rank,
  rank_limit: u32,

  // Some of the objects that roots hold, each at its place modulo the size.
  rooted: [ObjectRef; rooted_size] = [null; rooted_size],

  // The objects that haven't been swept away, and the fields in their tables.
  pub readonly size: Int = 0,

  // The objects and references that sweeps have taken away, only to put them back.
  pub readonly wasted_work: Int = 0,
}

// The ranks are renumbered when they reach the limit. Tests make it small, so that they do.
pub fn Heap.new(rank_limit: u32 = u32.max_value()) -> Heap { Heap { rank_limit } }

// If this is true, the object is alive or null. Just after a sweep, it's true of all that are.
pub inline fn Heap.is_surely_alive(self, object: ObjectRef) -> Bool {
  (dead_rank < object.rank < @least_suspect) or @rooted[Int(object) % rooted_size] == object
}

pub inline fn Heap.is_swept(self, object: ObjectRef) -> Bool { object.rank == dead_rank }

pub inline fn Heap.prefetch(self, object: ObjectRef) { @objects.prefetch(Int(object)) }

pub fn Heap.grow_to(edit self, object_limit: Int) { @objects.grow_to(object_limit, Object {}) }

// Puts a new object in a root, and returns what that held before.
pub inline fn Heap.allocate(edit self, root: RootId, object: ObjectRef) -> ObjectRef {
  loser = @swap_root(root, object)
  @remove_root(loser)
  if @last_rank >= @rank_limit { @renumber() }
  @create(object)
  @rooted[Int(object) % rooted_size] = object
  loser
}

// The new object's one reference is from a root.
inline fn Heap.create(edit self, object: ObjectRef) {
  @last_rank += 1
  @size += 1
  @objects[object] = Object { rank: u32(@last_rank), supports: 1, references: 1 }
}

// Returns what the root held before.
pub inline fn Heap.set_root(edit self, root: RootId, target: ObjectRef) -> ObjectRef {
  loser = @swap_root(root, target)
  if target != null { @objects[target].add_reference(null_rank) }
  @remove_root(loser)
  @rooted[Int(target) % rooted_size] = target
  loser
}

inline fn Heap.swap_root(edit self, root: RootId, target: ObjectRef) -> ObjectRef {
  if root < small_roots { return replace(edit @roots[Int(root)], target) }
  swap_large_root(edit @large_roots, root, target)
}

fn swap_large_root(
  edit roots: Map<RootId, ObjectRef>,
  root: RootId,
  target: ObjectRef,
) -> ObjectRef {
  before = if target == null { roots.swap_remove(root) } else { roots.put(root, target) }
  before else null
}

// Lists an object once for each root that holds it.
pub fn Heap.root_targets(self) -> List<ObjectRef> {
  @roots.filter(target => target != null) + @large_roots.values()
}

inline fn Heap.remove_root(edit self, loser: ObjectRef) {
  if loser == null { return }
  @rooted[Int(loser) % rooted_size] = null
  @remove_reference(null_rank, loser)
}

// Returns what the field held before.
pub inline fn Heap.store(
  edit self,
  owner: ObjectRef,
  field: FieldId,
  target: ObjectRef,
) -> ObjectRef {
  rank = owner.rank
  loser = @set_field(owner, field, target)
  if target != null { @objects[target].add_reference(rank) }
  if loser != null { @remove_reference(rank, loser) }
  loser
}

inline fn Object.add_reference(edit self, source_rank: u32) {
  @references += 1
  @supports += u32(source_rank < @rank)
}

inline fn Heap.remove_reference(edit self, source_rank: u32, target: ObjectRef) {
  edit object = @objects[target]
  object.references -= 1
  object.supports -= u32(source_rank < object.rank)
  if object.supports == 0 {
    @least_suspect = min(@least_suspect, object.rank)
    @suspects.push(target)
  }
}

inline fn Heap.set_field(
  edit self,
  owner: ObjectRef,
  field: FieldId,
  target: ObjectRef,
) -> ObjectRef {
  @objects[owner].set_own_field(field, target) else @set_field_in_table(owner, field, target)
}

// Returns what the field held before, or none if it has no place in the record.
inline fn Object.set_own_field(edit self, field: FieldId, target: ObjectRef) -> ObjectRef? {
  lane = try @lane_for(field)
  @keys |= (u32(field) + 1) << (8 * lane)
  replace(edit @targets[lane], target)
}

// Finds the lane that has a field, or else the first that's unused.
inline fn Object.lane_for(self, field: FieldId) -> Int? {
  if field >= small_fields { return none }
  key = u32(field) + 1
  usable = first_zero_byte(@keys ^ (key * 0x0101_0101)) | first_zero_byte(@keys)
  if usable == 0 { none } else { usable.trailing_zeros() / 8 }
}

// The lowest bit that this sets is in the lowest byte that's 0.
inline fn first_zero_byte(bytes: u32) -> u32 { (bytes -% 0x0101_0101) & ~bytes & 0x8080_8080 }

fn Heap.set_field_in_table(
  edit self,
  owner: ObjectRef,
  field: FieldId,
  target: ObjectRef,
) -> ObjectRef {
  if owner.keys != in_table { @move_to_table(owner) }
  edit table = @tables[Int(owner.targets[0])]
  size_before = table.size
  loser = table.put(field, target)
  @size += table.size - size_before
  loser
}

fn Heap.move_to_table(edit self, owner: ObjectRef) {
  position = @free_tables.pop() else @tables.size
  if position == @tables.size { @tables.push(FieldTable()) }
  edit table = @tables[position]
  edit object = @objects[owner]
  object.each_own_field((id, target) => { _ = table.put(id, target) })
  object.keys = in_table
  object.targets[0] = ObjectRef(position)
  @size += table.size
}

// Calls visit with each field that isn't null.
inline fn Object.each_field(self, tables: [FieldTable], visit: fn(FieldId, ObjectRef)) {
  if @keys == in_table {
    tables[Int(@targets[0])].each_field(visit)
  } else {
    @each_own_field(visit)
  }
}

inline fn Object.each_own_field(self, visit: fn(FieldId, ObjectRef)) {
  for lane in 0..4 {
    key = u8.wrap(@keys >> (8 * lane))
    if key == 0 { break }
    if @targets[lane] != null { visit(key - 1, @targets[lane]) }
  }
}

// Calls visit with each field's target, and perhaps with some nulls. That takes fewer branches than
// leaving them out, and the number of fields can't be predicted.
inline fn Object.each_target(self, tables: [FieldTable], visit: fn(ObjectRef)) {
  if @keys == in_table {
    return tables[Int(@targets[0])].each_field((_, target) => visit(target))
  }

  for lane in 0..2 { visit(@targets[lane]) }
  if @keys >> 16 == 0 { return }
  for lane in 2..4 { visit(@targets[lane]) }
}

// Moves every dead object to the graveyard. This stamps nothing, because the references that they
// held stopped counting when they died.
pub fn Heap.sweep(edit self, edit graveyard: Graveyard) {
  first = graveyard.dead.size
  var searched = 0, from_outside = 0, has_tables = false
  while searched < @suspects.size {
    suspect = @suspects[searched]
    searched += 1
    object = @objects[suspect]
    if object.rank == dead_rank or object.supports > 0 { continue }
    suspect.rank = dead_rank
    from_outside += object.references
    has_tables |= object.keys == in_table
    object.each_target(@tables, target => {
      push_if(edit graveyard.targets, target, target != null)
      edit held = @objects[target]
      held.references -= u32(target != null)
      from_outside -= Int(held.rank == dead_rank)
      was_support = object.rank < held.rank
      held.supports -= u32(was_support)
      push_if(edit @suspects, target, was_support & (held.supports == 0))
    })

    graveyard.close_grave(suspect)
  }

  @suspects.clear()
  @least_suspect = Int.max_value()
  if from_outside > 0 {
    @revive(graveyard.dead[first..])
    graveyard.retain_from(first, object => @is_swept(object))
  }

  if has_tables { @free_tables_of(graveyard.dead[first..]) }
  @size -= graveyard.dead.size - first
}

// This takes no branch on whether it's wanted.
inline fn push_if(edit list: List<ObjectRef>, object: ObjectRef, is_wanted: Bool) {
  size = list.size + Int(is_wanted)
  list.push(object)
  list.truncate(size)
}

// Ranks the survivors by their distance from the ways in. If we followed one way in at a time, a
// doubly linked queue could end up hanging from its newest item, and be swept again for each one.
fn Heap.revive(edit self, swept: [ObjectRef]) {
  if @last_rank + swept.size > @rank_limit { @renumber() }
  for object in swept {
    if object.references > 0 { @rank_last(object) }
  }

  tables = @tables.take()
  var searched = 0, restored = 0
  while searched < @suspects.size {
    object = @objects[@suspects[searched]]
    searched += 1
    object.each_field(tables, (_, target) => {
      restored += 1
      @objects[target].add_reference(object.rank)
      if @is_swept(target) { @rank_last(target) }
    })
  }

  @tables = tables
  @wasted_work += searched + restored
  @suspects.clear()
}

// The list of suspects is empty while we revive, so it serves as the queue.
inline fn Heap.rank_last(edit self, survivor: ObjectRef) {
  @last_rank += 1
  survivor.rank = u32(@last_rank)
  survivor.supports = survivor.references
  @suspects.push(survivor)
}

fn Heap.free_tables_of(edit self, dead: [ObjectRef]) {
  for object in dead {
    if object.keys != in_table { continue }
    position = Int(object.targets[0])
    @size -= @tables[position].size
    @tables[position].clear()
    @free_tables.push(position)
  }
}

// Closes the gaps between the ranks, and keeps their order.
fn Heap.renumber(edit self) {
  @last_rank = null_rank
  for object in @unswept().sorted_by(each => @objects[each].rank) {
    @last_rank += 1
    object.rank = u32(@last_rank)
  }

  for suspect in @suspects { @least_suspect = min(@least_suspect, suspect.rank) }
}

pub fn Heap.unswept(self) -> List<ObjectRef> {
  var objects = List<ObjectRef>()
  for object: ObjectRef, record in @objects {
    if record.rank > null_rank { objects.push(object) }
  }

  objects
}

pub inline fn Heap.each_field(self, owner: ObjectRef, visit: fn(FieldId, ObjectRef)) {
  @objects[owner].each_field(@tables, visit)
}
