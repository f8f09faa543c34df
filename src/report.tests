// For src/memory.tests.
pub fn footprint(report: Report) -> Int {
  ledger.footprint(report.ledger)
    + killers.footprint(report.killers)
    + (report.tuning.map(each => tuning.footprint(each)) else 0)
}
