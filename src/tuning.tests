// For src/memory.tests.
pub fn footprint(tuning: Tuning) -> Int {
  by_site = tuning.sites.map(each => sites.footprint(each)) else 0
  tuning.nurseries.size + by_site + tuning.waiting.size
}
