// For src/memory.tests.
pub fn footprint(liveness: Liveness) -> Int {
  tables = liveness.entries.items.size + liveness.links.items.size
  forest.footprint(liveness.forest) + tables + liveness.queue.size
}
