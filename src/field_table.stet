// The fields of an object that has too many to keep in its own record, as a hash table.
//
// A field exists from the first store to it, so the unused parts of an array cost nothing.
import ./heap { ObjectRef, null, unknown }
import ./id_table { hash }
import ./trace { FieldId }

const first_capacity = 12

// The id is in two halves so that a cell takes 12 bytes. No field can hold `unknown`.
data Cell { low: u32 = 0, high: u32 = 0, target: ObjectRef = unknown }

inline fn Cell.id(self) -> FieldId { (u64(@high) << 32) | u64(@low) }

pub type FieldTable {
  cells: List<Cell> = List.filled(first_capacity, Cell {}),
  pub readonly size: Int = 0,
}

pub fn FieldTable.new() -> FieldTable { FieldTable {} }

inline fn FieldTable.home(self, id: FieldId) -> Int { Int(hash(id).mul_high(u64(@cells.size))) }

pub inline fn FieldTable.prefetch(self, id: FieldId) { @cells.prefetch(@home(id)) }

// Returns the field's cell, or else the empty one where it belongs.
inline fn FieldTable.locate(self, id: FieldId) -> Int {
  var at = @home(id)
  while @cells[at].target != unknown and @cells[at].id() != id {
    at = if at + 1 == @cells.size { 0 } else { at + 1 }
  }

  at
}

// Returns what the field held before.
pub fn FieldTable.put(edit self, id: FieldId, target: ObjectRef) -> ObjectRef {
  at = @locate(id)
  before = replace(edit @cells[at], Cell { low: u32.wrap(id), high: u32(id >> 32), target }).target
  if before != unknown { return before }
  @size += 1
  if 4 * @size > 3 * @cells.size { @grow() }
  null
}

fn FieldTable.grow(edit self) {
  for cell in replace(edit @cells, List.filled(2 * @cells.size, Cell {})) {
    if cell.target == unknown { continue }
    at = @locate(cell.id())
    @cells[at] = cell
  }
}

pub inline fn FieldTable.each_field(self, visit: fn(FieldId, ObjectRef)) {
  for cell in @cells {
    if cell.target > unknown { visit(cell.id(), cell.target) }
  }
}

pub fn FieldTable.clear(edit self) {
  @cells.truncate(first_capacity)
  @cells.shrink_to_fit()
  @cells.fill(Cell {})
  @size = 0
}
