// For src/memory.tests.
pub fn footprint(ledger: Ledger) -> Int {
  origins.footprint(ledger.origins) + ledger.dead_origins.size + merlin.footprint(ledger.collector)
}
