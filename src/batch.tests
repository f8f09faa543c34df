// For src/memory.tests.
pub fn footprint(batch: Batch) -> Int {
  Script { objects, births, predecessors, .. } = batch.script
  Graveyard { stamps, dead, targets, bounds } = batch.graveyard
  script = objects.size + births.size + predecessors.size
  graveyard = stamps.size + dead.size + targets.size + bounds.size
  output = batch.dead_ids.size + batch.unlogged.size + batch.obituaries.size
  window.footprint(batch.window) + script + graveyard + output
}
