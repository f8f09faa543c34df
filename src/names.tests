// For src/memory.tests.
pub fn footprint(names: Names) -> Int { id_table.footprint(names.ids) + names.free.size }
