// For src/memory.tests.
pub fn footprint(report: Report) -> Int {
  rankings = ranking.footprint(report.top_stores) + ranking.footprint(report.top_root_changes)
  ledger.footprint(report.ledger)
    + rankings
    + (report.tuning.map(each => tuning.footprint(each)) else 0)
}
