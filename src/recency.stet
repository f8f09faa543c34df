// A set of fields, in the order that they were added. Adding or removing one takes constant time.
import ./graph { FieldRef }

data Neighbors { newer: FieldRef? = none, older: FieldRef? = none }

pub type Recency {
  pub readonly newest: FieldRef? = none,
  neighbors: SideTable<FieldRef, Neighbors> = SideTable.new(),
}

pub fn Recency.new() -> Recency { Recency {} }

pub fn Recency.older_than(self, field: FieldRef) -> FieldRef? { @neighbors[field].older }

// The field mustn't be in the set.
pub fn Recency.add(edit self, field: FieldRef) {
  @neighbors.items.grow_to(Int(field) + 1, Neighbors {})
  older = replace(edit @newest, field)
  @neighbors[field] = Neighbors { older }
  if older is some(other) { @neighbors[other].newer = field }
}

// The field has to be in the set.
pub fn Recency.remove(edit self, field: FieldRef) {
  Neighbors { newer, older } = @neighbors[field]
  if newer is some(other) { @neighbors[other].older = older } else { @newest = older }
  if older is some(other) { @neighbors[other].newer = newer }
}
