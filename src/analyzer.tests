fn lines_until_collection(edit analyzer: Analyzer, line: fn(Int) -> Text) -> Int {
  var count = 0
  while not analyzer.is_collection_due() {
    analyzer.read_line(line(analyzer.lines))
    count += 1
  }

  _ = analyzer.collect()
  count
}

test "it collects as often as it's told to" {
  var analyzer = Analyzer(Settings { interval: 3 })
  for _ in 0..2 {
    expect lines_until_collection(edit analyzer, n => "alloc {n} 8 r{n}") == 3
  }
}

test "by default, it collects less often as the heap grows" {
  var analyzer = Analyzer(Settings {})
  for times in [1, 1, 2] {
    expect lines_until_collection(edit analyzer, n => "alloc {n} 8 r{n}") == times * min_interval
  }
}

test "garbage doesn't pile up" {
  var analyzer = Analyzer(Settings {})
  for _ in 0..3 {
    expect lines_until_collection(edit analyzer, n => "alloc {n} 8 r0") == min_interval
    expect analyzer.tracker.heap_size() == 1
  }
}
