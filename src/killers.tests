// For src/memory.tests.
pub fn footprint(killers: Killers) -> Int {
  rankings = ranking.footprint(killers.stores) + ranking.footprint(killers.root_changes)
  rankings + killers.contenders.size
}
