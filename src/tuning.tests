// For src/memory.tests.
pub fn footprint(tuning: Tuning) -> Int { tuning.nurseries.size + tuning.waiting.size }
