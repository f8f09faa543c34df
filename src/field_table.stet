// The fields of an object that has too many to keep in its own record.
//
// Fields are usually evenly spaced offsets, and those are kept in an array. Any that would leave
// it mostly empty are kept in a Map, so the unused parts of a large object cost nothing. That goes
// for the parts that have been cleared too, since a sweep looks at every cell.
import ./heap { ObjectRef, null }
import ./trace { FieldId }

// The array may have this many cells, and this many more for each field that isn't null.
const free_cells = 64
const cells_per_field = 8
const usual_shift = 3

type Shift = Int where 0 <= it < 64

// dense[i] is the field whose id is i << shift.
pub type FieldTable {
  dense: List<ObjectRef> = [],
  shift: Shift = usual_shift,
  sparse: Box<Map<FieldId, ObjectRef>>? = none,

  // The number of fields that aren't null, now and when they were last arranged.
  pub readonly size: Int = 0,
  arranged_size: Int = 0,
}
  // No field that has a cell in the array is in the Map.
  claim if @sparse is some(sparse) {
    every id, _ in sparse.value { not has_cell(id, @shift, @dense.size) }
  }

spec fn has_cell(id: FieldId, shift: Shift, length: Int) -> Bool {
  (id >> shift) << shift == id and id >> shift < length
}

// What a field holds.
pub spec fn FieldTable.get(self, id: FieldId) -> ObjectRef {
  if has_cell(id, @shift, @dense.size) { return @dense[Int(id >> @shift)] }
  if @sparse is some(sparse) { sparse.value.get(id) else null } else { null }
}

// What all the fields hold, with some nulls.
pub spec fn FieldTable.targets(self) -> [ObjectRef] {
  if @sparse is some(sparse) { @dense + sparse.value.values() } else { @dense }
}

pub spec fn FieldTable.is_empty(self) -> Bool { @dense.size == 0 and @sparse is none }

// Says that one reference to the loser has been replaced by one to the target. Either may be null.
pub spec fn is_replaced(
  before: [ObjectRef],
  after: [ObjectRef],
  loser: ObjectRef,
  target: ObjectRef,
) -> Bool {
  (loser == null or before.count_of(loser) > 0) and every object: ObjectRef {
    object == null
      or after.count_of(object)
        == before.count_of(object) - Int(object == loser) + Int(object == target)
  }
}

pub fn FieldTable.new() -> FieldTable {
  claim result.is_empty()

  FieldTable {}
}

inline fn FieldTable.most_cells(self) -> Int { free_cells + cells_per_field * @size }

// Half of the fields have to go before this is true again, which pays for arranging the rest.
inline fn FieldTable.has_room_to_spare(self) -> Bool {
  max(@dense.size, cells_per_field * @arranged_size) > 2 * @most_cells()
}

// Returns where a field would be in an array of this length.
inline fn FieldTable.cell_of(self, id: FieldId, length: Int) -> Int? {
  cell = id >> @shift
  if cell << @shift == id and cell < u64(length) { Int(cell) } else { none }
}

// Returns what the field held before.
pub inline fn FieldTable.put(edit self, id: FieldId, target: ObjectRef) -> ObjectRef {
  claim result == (old self).get(id) and @get(id) == target
  claim every other: FieldId { other == id or @get(other) == (old self).get(other) }
  claim is_replaced((old self).targets(), @targets(), result, target)

  if @sparse is none and @cell_of(id, @most_cells()) is some(cell) {
    @dense.grow_to(cell + 1, null)
  }

  cell = @cell_of(id, @dense.size) else return @put_sparse(id, target)
  before = replace(edit @dense[cell], target)
  @size += Int(target != null) - Int(before != null)
  if target == null and @has_room_to_spare() { @arrange() }
  before
}

fn FieldTable.put_sparse(edit self, id: FieldId, target: ObjectRef) -> ObjectRef {
  proved require not has_cell(id, @shift, @dense.size)
  claim result == (old self).get(id) and @get(id) == target
  claim every other: FieldId { other == id or @get(other) == (old self).get(other) }
  claim is_replaced((old self).targets(), @targets(), result, target)

  var sparse = @sparse.take() else Box.of(Map<FieldId, ObjectRef>())
  before = if target == null { sparse.swap_remove(id) } else { sparse.put(id, target) }
  if not sparse.is_empty() { @sparse = sparse }
  @size += Int(target != null) - Int(before is not none)
  if @size > 2 * @arranged_size or @has_room_to_spare() { @arrange() }
  before else null
}

// Works out the spacing again, and moves all the fields that it can into a new array.
fn FieldTable.arrange(edit self) {
  claim every id: FieldId { @get(id) == (old self).get(id) }
  claim is_replaced((old self).targets(), @targets(), null, null)

  var id_bits: u64 = 1 << usual_shift
  @each_field((id, _) => { id_bits |= id })
  shift = id_bits.trailing_zeros()
  before = replace(edit self, FieldTable { shift, size: @size, arranged_size: @size })
  length = @most_cells()
  for slot in 0..before.slot_count() {
    invariant @dense.size <= max(length, 0) and @shift == shift
    invariant if @sparse is some(sparse) {
      every id, _ in sparse.value { not has_cell(id, shift, length) }
    }

    invariant every id: FieldId {
      @get(id) == if before.slot_of(id) < slot { before.get(id) } else { null }
    }

    invariant is_replaced(before.targets()[..slot], @targets(), null, null)

    (id, target) = (before.id_at(slot), before.target_at(slot))
    if target == null { continue }
    if @cell_of(id, length) is some(cell) {
      @dense.grow_to(cell + 1, null)
      @dense[cell] = target
    } else {
      var sparse = @sparse.take() else Box.of(Map<FieldId, ObjectRef>())
      sparse.put(id, target)
      @sparse = sparse
    }
  }
}

// The slots are the array's cells, and then the Map's entries.
pub inline fn FieldTable.slot_count(self) -> Int {
  claim result == @targets().size

  @dense.size + (@sparse?.size else 0)
}

pub inline fn FieldTable.target_at(self, slot: Int) -> ObjectRef {
  claim 0 <= slot < @targets().size and result == @targets()[slot]

  if slot < @dense.size { return @dense[slot] }
  (@sparse else panic("there's no such slot")).value_at(slot - @dense.size)
}

fn FieldTable.id_at(self, slot: Int) -> FieldId {
  claim 0 <= slot < @targets().size and @get(result) == @targets()[slot]
  claim every id: FieldId { (@slot_of(id) == slot) == (id == result) }

  if slot < @dense.size { return u64(slot) << @shift }
  (@sparse else panic("there's no such slot")).key_at(slot - @dense.size)
}

// A field that has no slot comes after them all.
spec fn FieldTable.slot_of(self, id: FieldId) -> Int {
  claim result >= 0 and (result < @targets().size or @get(id) == null)

  if has_cell(id, @shift, @dense.size) { return id >> @shift }
  sparse = @sparse else return @dense.size
  @dense.size + (sparse.value.position(id) else sparse.value.size)
}

// Calls visit with each field that isn't null.
pub inline fn FieldTable.each_field(self, visit: fn(FieldId, ObjectRef)) {
  for cell, target in @dense {
    if target != null { visit(u64(cell) << @shift, target) }
  }

  if @sparse is some(sparse) {
    for id, target in sparse.value { visit(id, target) }
  }
}

// Keeps a short array's memory, for the next object.
pub fn FieldTable.clear(edit self) {
  claim @is_empty()

  var dense = if @dense.size <= free_cells { @dense.take() } else { [] }
  dense.clear()
  self = FieldTable { dense }
}
