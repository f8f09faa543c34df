// For src/memory.tests.
pub fn footprint(searcher: Searcher) -> Int {
  graph.footprint(searcher.graph) + liveness.footprint(searcher.liveness)
}
