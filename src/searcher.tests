pub fn expect_sound(searcher: Searcher) { liveness.expect_sound(searcher.liveness, searcher.graph) }

// For src/memory.tests.
pub fn footprint(searcher: Searcher) -> Int {
  graph.footprint(searcher.graph) + liveness.footprint(searcher.liveness)
}
