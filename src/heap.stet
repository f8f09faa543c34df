// The traced program's heap, which can find its dead objects without tracing the live ones.
//
// Each object has a rank, which starts out as the order of its birth. A reference *supports* its
// target if it comes from a root, or from an object of lower rank. Supports can't form a cycle, so
// as long as every object has one, they all lead back to roots.
//
// An object that loses its last support is a *suspect*. A sweep takes away the suspects'
// references, and then those of any object that this leaves unsupported. If something else still
// refers to one of them, it's revived with a new rank, along with all that it leads to. The rest
// are dead.
//
// src/heap_rules.stet says what always holds of the ranks, the counts and the suspects.
part usual_steps, sweep, heap_rules, heap_lemmas, path_lemmas

import ./events { Step, StepKind }
import ./field_table { FieldTable, is_replaced }
import ./merlin { Graveyard, Stamp }
import ./names { Script }
import ./trace { FieldId, RootId }

pub type ObjectRef = index of Heap.objects

pub const null = ObjectRef(0)

// This stands for an id that no object has. It's never alive.
pub const unknown = ObjectRef(1)
pub const first_object = 2

const dead_rank = 0
const null_rank = 1

// An object's first four fields are in its own record, as long as their ids are below this.
const small_fields = 254
const in_table = u32.max_value()
const rooted_size = 1024

// Roots below this are kept in an array, and the rest in a Map.
const small_roots = 256

// Each byte of `keys`, from the lowest, is 1 more than the id of the field in `targets`, or 0 if
// that's unused. If `keys` is in_table, the first target is the position of the object's table.
type Object {
  rank: u32 = dead_rank,
  keys: u32 = 0,
  supports: u32 = 0,
  references: u32 = 0,
  targets: [ObjectRef; 4] = [null; 4],
}
  claim @keys == in_table or are_valid_keys(@keys)
  claim every lane in 0..4 { key_at(@keys, lane) != 0 or @targets[lane] == null }

pub type Heap {
  objects: List<Object> = [Object { rank: null_rank }, Object {}],
  tables: List<FieldTable> = [],
  free_tables: List<Int> = [],
  roots: [ObjectRef; small_roots] = [null; small_roots],
  large_roots: Map<RootId, ObjectRef> = Map(),
  suspects: List<ObjectRef> = [],
  least_suspect: Int = Int.max_value(),
  last_rank: Int = null_rank,
  rank_limit: u32,

  // Some of the objects that roots hold, each at its place modulo the size.
  rooted: [ObjectRef; rooted_size] = [null; rooted_size],

  // The objects that haven't been swept away, and the fields in their tables.
  pub readonly size: Int = 0,

  // The objects and references that sweeps have taken away, only to put them back.
  pub readonly wasted_work: Int = 0,
}

// The ranks are renumbered when they reach the limit. Tests make it small, so that they do.
pub fn Heap.new(rank_limit: u32 = u32.max_value()) -> Heap {
  claim result.is_sound()

  Heap { rank_limit }
}

// If this is true, the object is alive or null. Just after a sweep, it's true of all that are.
pub inline fn Heap.is_surely_alive(self, object: ObjectRef) -> Bool {
  proved require @is_sound()
  claim if result { @is_reachable(object) and @has(object) }
  claim if @is_settled() { result == @is_reachable(object) }

  proof {
    reachable_objects_are_kept(self)
    if @has(object) and @record(object).rank < @least_suspect {
      supports_lead_to_roots(self, object)
    }

    if @refers_to(null, object) { follow(self, null, null, object) }
  }

  (dead_rank < object.rank < @least_suspect) or @rooted[Int(object) % rooted_size] == object
}

pub inline fn Heap.is_swept(self, object: ObjectRef) -> Bool { object.rank == dead_rank }

pub inline fn Heap.prefetch(self, object: ObjectRef) { @objects.prefetch(Int(object)) }

pub fn Heap.grow_to(edit self, object_limit: Int) {
  require object_limit <= 1 << 32
  proved require @is_sound()
  claim @is_sound()
  claim every object: ObjectRef {
    @has(object) == (old self).has(object) and has_same_fields(old self, self, object)
  }

  spec before = self
  @objects.grow_to(object_limit, Object {})
  proof recount_reranked(before, self)
}

// Puts a new object in a root, and returns what that held before.
pub inline fn Heap.allocate(edit self, root: RootId, object: ObjectRef) -> ObjectRef {
  require @is_swept(object)
  proved require @is_sound()
  claim @is_sound(), is_relinked(old self, self, null, result, object)
  claim is_root_set(old self, self, root, result, object)
  claim @held_by(object) == [null, null, null, null],
    every id: FieldId { @field(object, id) == null }
  claim every other: ObjectRef { @has(other) == (other == object or (old self).has(other)) }

  if @last_rank >= @rank_limit { @renumber() }
  spec before = self
  loser = @swap_root(root, object)
  @remove_root(loser)
  @create(object)
  @rooted[Int(object) % rooted_size] = object
  proof {
    find_source(before, loser, any_rank)
    prove before.given(null, loser, any_rank) > 0 or loser == null
    find_source(before, object, any_rank)
    find_source(before, object, @last_rank)
    recount_relinked(before, self, null, loser, object)
  }

  loser
}

// The new object's one reference is from a root.
inline fn Heap.create(edit self, object: ObjectRef) {
  @last_rank += 1
  @size += 1
  @objects[object] = Object { rank: u32(@last_rank), supports: 1, references: 1 }
}

// Returns what the root held before.
pub inline fn Heap.set_root(edit self, root: RootId, target: ObjectRef) -> ObjectRef {
  proved require @is_sound(), @has(target)
  claim @is_sound(), is_relinked(old self, self, null, result, target)
  claim is_root_set(old self, self, root, result, target)
  claim every other: ObjectRef { @has(other) == (old self).has(other) }

  spec before = self
  loser = @swap_root(root, target)
  if target != null { @objects[target].add_reference(null_rank) }
  @remove_root(loser)
  @rooted[Int(target) % rooted_size] = target
  proof recount_relinked(before, self, null, loser, target)
  loser
}

inline fn Heap.swap_root(edit self, root: RootId, target: ObjectRef) -> ObjectRef {
  claim identical(self, Heap { ..old self, roots: @roots, large_roots: @large_roots })
  claim is_replaced((old self).held_by(null), @held_by(null), result, target)
  claim is_root_set(old self, self, root, result, target)

  if root < small_roots { return replace(edit @roots[Int(root)], target) }
  swap_large_root(edit @large_roots, root, target)
}

fn swap_large_root(
  edit roots: Map<RootId, ObjectRef>,
  root: RootId,
  target: ObjectRef,
) -> ObjectRef {
  before = if target == null { roots.swap_remove(root) } else { roots.put(root, target) }
  before else null
}

// Lists an object once for each root that holds it.
pub fn Heap.root_targets(self) -> List<ObjectRef> {
  @roots.filter(target => target != null) + @large_roots.values()
}

inline fn Heap.remove_root(edit self, loser: ObjectRef) {
  if loser == null { return }
  @rooted[Int(loser) % rooted_size] = null
  @remove_reference(null_rank, loser)
}

// Returns what the field held before.
pub inline fn Heap.store(
  edit self,
  owner: ObjectRef,
  field: FieldId,
  target: ObjectRef,
) -> ObjectRef {
  require owner != null
  proved require @is_sound(), @has(owner), @has(target)
  claim @is_sound(), is_relinked(old self, self, owner, result, target)
  claim is_field_set(old self, self, owner, field, result, target)
  claim every other: ObjectRef { @has(other) == (old self).has(other) }

  spec before = self
  rank = owner.rank
  loser = @set_field(owner, field, target)
  if target != null { @objects[target].add_reference(rank) }
  if loser != null { @remove_reference(rank, loser) }
  proof recount_relinked(before, self, owner, loser, target)
  loser
}

inline fn Object.add_reference(edit self, source_rank: u32) {
  @references += 1
  @supports += u32(source_rank < @rank)
}

inline fn Heap.remove_reference(edit self, source_rank: u32, target: ObjectRef) {
  edit object = @objects[target]
  object.references -= 1
  object.supports -= u32(source_rank < object.rank)
  if object.supports == 0 {
    @least_suspect = min(@least_suspect, object.rank)
    @suspects.push(target)
  }
}

inline fn Heap.set_field(
  edit self,
  owner: ObjectRef,
  field: FieldId,
  target: ObjectRef,
) -> ObjectRef {
  proved require owner != null, @has_valid_fields()
  claim @has_valid_fields(), only_fields_differ(old self, self)
  claim is_relinked(old self, self, owner, result, target)
  claim is_field_set(old self, self, owner, field, result, target)

  @objects[owner].set_own_field(field, target) else @set_field_in_table(owner, field, target)
}

// Returns what the field held before, or none if it has no place in the record.
inline fn Object.set_own_field(edit self, field: FieldId, target: ObjectRef) -> ObjectRef? {
  claim self == Object { ..old self, keys: @keys, targets: @targets }
  claim if result is some(loser) {
    old @keys != in_table
      and @keys != in_table
      and is_replaced(old @targets, @targets, loser, target)
      and loser == own_field(old @keys, old @targets, field)
      and every id: FieldId {
        own_field(@keys, @targets, id)
          == if id == field { target } else { own_field(old @keys, old @targets, id) }
      }
  } else {
    self == old self
  }

  lane = try @lane_for(field)
  @keys = with_key(@keys, lane, u32(field) + 1)
  replace(edit @targets[lane], target)
}

inline fn with_key(keys: u32, lane: Int, key: u32) -> u32 {
  proved require 0 <= lane < 4, key < 256, key_at(keys, lane) == 0 or key_at(keys, lane) == key
  claim every each in 0..4 {
    key_at(result, each) == if each == lane { key } else { key_at(keys, each) }
  }

  keys | (key << (8 * lane))
}

// Finds the lane that has a field, or else the first that's unused.
inline fn Object.lane_for(self, field: FieldId) -> Int? {
  claim if result is some(lane) {
    0 <= lane < 4
      and field < small_fields
      and (key_at(@keys, lane) == 0 or key_at(@keys, lane) == field + 1)
      and every earlier in 0..4 {
        if earlier < lane {
          key_at(@keys, earlier) != 0 and key_at(@keys, earlier) != field + 1
        }
      }
  }

  if field >= small_fields { return none }
  key = u32(field) + 1
  differences = @keys ^ (key * 0x0101_0101)
  prove every lane in 0..4 {
    (key_at(differences, lane) == 0) == (key_at(@keys, lane) == key)
  } by bits

  first_zero_in_either(differences, @keys)
}

inline fn first_zero_in_either(a: u32, b: u32) -> Int? {
  claim if result is some(lane) {
    0 <= lane < 4 and (key_at(a, lane) == 0 or key_at(b, lane) == 0) and every earlier in 0..4 {
      if earlier < lane { key_at(a, earlier) != 0 and key_at(b, earlier) != 0 }
    }
  }

  usable = first_zero_byte(a) | first_zero_byte(b)
  if usable == 0 { none } else { usable.trailing_zeros() / 8 }
}

// The lowest bit that this sets is in the lowest byte that's 0.
inline fn first_zero_byte(bytes: u32) -> u32 { (bytes -% 0x0101_0101) & ~bytes & 0x8080_8080 }

fn Heap.set_field_in_table(
  edit self,
  owner: ObjectRef,
  field: FieldId,
  target: ObjectRef,
) -> ObjectRef {
  proved require owner != null, @has_valid_fields()
  claim @has_valid_fields(), only_fields_differ(old self, self)
  claim is_relinked(old self, self, owner, result, target)
  claim is_field_set(old self, self, owner, field, result, target)

  if owner.keys != in_table { @move_to_table(owner) }
  edit table = @tables[Int(owner.targets[0])]
  size_before = table.size
  loser = table.put(field, target)
  @size += table.size - size_before
  loser
}

fn Heap.move_to_table(edit self, owner: ObjectRef) {
  proved require owner != null, @has_valid_fields(), @record(owner).keys != in_table
  claim @has_valid_fields(), only_fields_differ(old self, self), @record(owner).keys == in_table
  claim is_relinked(old self, self, owner, null, null)
  claim every id: FieldId { @field(owner, id) == (old self).field(owner, id) }

  position = @free_tables.pop() else @tables.size
  if position == @tables.size { @tables.push(FieldTable()) }
  edit table = @tables[position]
  edit object = @objects[owner]
  object.copy_fields_to(edit table)
  object.keys = in_table
  object.targets[0] = ObjectRef(position)
  @size += table.size
}

fn Object.copy_fields_to(self, edit table: FieldTable) {
  proved require @keys != in_table, table.is_empty()
  claim is_replaced(@targets, table.targets(), null, null)
  claim every id: FieldId { table.get(id) == own_field(@keys, @targets, id) }

  for lane in 0..4 {
    invariant is_replaced(@targets[..lane], table.targets(), null, null)
    invariant every id: FieldId {
      table.get(id)
        == if any done in 0..lane { key_at(@keys, done) == id + 1 } {
          own_field(@keys, @targets, id)
        } else {
          null
        }
    }

    if @targets[lane] != null {
      _ = table.put(u8.wrap(@keys >> (8 * lane)) - 1, @targets[lane])
    }
  }
}

// Calls visit with each field that isn't null.
inline fn Object.each_field(self, tables: [FieldTable], visit: fn(FieldId, ObjectRef)) {
  if @keys == in_table {
    tables[Int(@targets[0])].each_field(visit)
  } else {
    @each_own_field(visit)
  }
}

inline fn Object.each_own_field(self, visit: fn(FieldId, ObjectRef)) {
  for lane in 0..4 {
    key = u8.wrap(@keys >> (8 * lane))
    if key == 0 { break }
    if @targets[lane] != null { visit(key - 1, @targets[lane]) }
  }
}

// Closes the gaps between the ranks, and keeps their order.
fn Heap.renumber(edit self) {
  proved require @has_valid_ranks(), @counts_sources_below(any_rank)
  claim @has_valid_ranks(), @counts_sources_below(any_rank), only_ranks_differ(old self, self)
  claim every object: ObjectRef { @has(object) == (old self).has(object) }
  claim if (old self).lists_suspects() { @lists_suspects() }
  claim identical(@suspects, old @suspects),
    @suspects.size > 0 or @least_suspect == old @least_suspect

  spec before = self
  order = @unswept().sorted_by(each => @objects[each].rank)
  prove every object: ObjectRef {
    order.count_of(object) == Int(object != null and @has(object))
  }

  prove every j in 0..order.size {
    every i in 0..j { order[i] != order[j] }
  }

  prove every j in 0..order.size {
    every i in 0..j { @record(order[i]).rank < @record(order[j]).rank }
  }

  @last_rank = null_rank
  for done, object in order {
    invariant @last_rank == null_rank + done, only_ranks_differ(before, self)
    invariant every i in 0..done { @record(order[i]).rank == null_rank + 1 + i }
    invariant every other: ObjectRef {
      order[..done].has(other) or @record(other).rank == before.record(other).rank
    }

    @last_rank += 1
    object.rank = u32(@last_rank)
  }

  for done, suspect in @suspects {
    invariant every i in 0..done { @record(@suspects[i]).rank >= @least_suspect }

    @least_suspect = min(@least_suspect, suspect.rank)
  }

  proof recount_reranked(before, self)
}

pub fn Heap.unswept(self) -> List<ObjectRef> {
  claim every object: ObjectRef {
    result.count_of(object) == Int(@record(object).rank > null_rank)
  }

  var objects = List<ObjectRef>()
  for object: ObjectRef, record in @objects {
    if record.rank > null_rank { objects.push(object) }
  }

  objects
}

pub inline fn Heap.each_field(self, owner: ObjectRef, visit: fn(FieldId, ObjectRef)) {
  @objects[owner].each_field(@tables, visit)
}
