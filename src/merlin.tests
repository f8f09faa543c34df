// For src/memory.tests.
pub fn footprint(collector: Collector) -> Int { collector.queue.size }
