// The fields of an object that has too many to keep in its own record.
//
// Fields are usually evenly spaced offsets, and those are kept in an array. Any that would leave
// it mostly empty are kept in a Map, so the unused parts of a large object cost nothing.
import ./heap { ObjectRef, null }
import ./trace { FieldId }

// The array may have this many cells, and this many more for each field that isn't null.
const free_cells = 64
const cells_per_field = 8
const usual_shift = 3

type Shift = Int where 0 <= it < 64

// dense[i] is the field whose id is i << shift. No field that has a cell there is in `sparse`.
pub type FieldTable {
  dense: List<ObjectRef> = [],
  shift: Shift = usual_shift,
  sparse: Box<Map<FieldId, ObjectRef>>? = none,

  // The number of fields that aren't null, now and when they were last arranged.
  pub readonly size: Int = 0,
  arranged_size: Int = 0,
}

pub fn FieldTable.new() -> FieldTable { FieldTable {} }

inline fn FieldTable.most_cells(self) -> Int { free_cells + cells_per_field * @size }

// Returns where a field would be in an array of this length.
inline fn FieldTable.cell_of(self, id: FieldId, length: Int) -> Int? {
  cell = id >> @shift
  if cell << @shift == id and cell < u64(length) { Int(cell) } else { none }
}

// Returns what the field held before.
pub inline fn FieldTable.put(edit self, id: FieldId, target: ObjectRef) -> ObjectRef {
  if @sparse is none and @cell_of(id, @most_cells()) is some(cell) {
    while @dense.size <= cell { @dense.push(null) }
  }

  cell = @cell_of(id, @dense.size) else return @put_sparse(id, target)
  before = replace(edit @dense[cell], target)
  @size += Int(target != null) - Int(before != null)
  before
}

fn FieldTable.put_sparse(edit self, id: FieldId, target: ObjectRef) -> ObjectRef {
  var sparse = @sparse.take() else Box.of(Map<FieldId, ObjectRef>())
  before = if target == null { sparse.swap_remove(id) } else { sparse.put(id, target) }
  if not sparse.is_empty() { @sparse = sparse }
  @size += Int(target != null) - Int(before is not none)
  if @size > 2 * @arranged_size { @arrange() }
  before else null
}

// Works out the spacing again, and moves all the fields that it can into the array.
fn FieldTable.arrange(edit self) {
  var fields = List<(FieldId, ObjectRef)>(), id_bits: u64 = 1 << usual_shift
  @each_field((id, target) => {
    fields.push((id, target))
    id_bits |= id
  })

  self = FieldTable { shift: id_bits.trailing_zeros(), size: @size, arranged_size: @size }
  var sparse = Map<FieldId, ObjectRef>()
  for (id, target) in fields {
    if @cell_of(id, @most_cells()) is some(cell) {
      @dense.grow_to(cell + 1, null)
      @dense[cell] = target
    } else {
      sparse[id] = target
    }
  }

  if not sparse.is_empty() { @sparse = Box.of(sparse) }
}

// Calls visit with each field that isn't null.
pub inline fn FieldTable.each_field(self, visit: fn(FieldId, ObjectRef)) {
  for cell, target in @dense {
    if target != null { visit(u64(cell) << @shift, target) }
  }

  if @sparse is some(sparse) {
    for id, target in sparse.value { visit(id, target) }
  }
}

// Keeps a short array's memory, for the next object.
pub fn FieldTable.clear(edit self) {
  var dense = if @dense.size <= free_cells { @dense.take() } else { [] }
  dense.clear()
  self = FieldTable { dense }
}
