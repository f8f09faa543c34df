// For src/memory.tests.
pub fn footprint(report: Report) -> Int {
  rankings = ranking.footprint(report.top_stores) + ranking.footprint(report.top_root_changes)
  ledger.footprint(report.ledger)
    + rankings
    + (report.death_log.map(log => death_log.footprint(log)) else 0)
    + (report.tuning.map(each => tuning.footprint(each)) else 0)
}
