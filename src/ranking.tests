type SmallNumber = Int where 1 <= it <= 5  // With so few, there are often ties.

test "a ranking is the start of a stable sort" (sizes: List<SmallNumber>, limit: SmallNumber) {
  var ranking = Ranking(limit)
  for line, bytes in sizes { ranking.offer(line, Tally { objects: 1, bytes }, "") }
  expected = List.filled_by(sizes.size, line => line).sorted_by(line => -sizes[line])
  expect ranking.strongest_first().map(killer => killer.line) == expected.first_items(limit)
}

test "a line's blanks are tidied, and its comment can't control the terminal" {
  var ranking = Ranking(1)
  ranking.offer(7, Tally { objects: 2, bytes: 4096 }, concat(["\troot\tr0  1 # ", [27, 255]]))
  expect ranking.text("Killers") == """
    Killers
    line  objects  bytes  event
       7        2  4,096  root r0 1 # \u{fffd}\u{fffd}

    """
}

expect Ranking(3).text("Killers") == "Killers: none\n"

// For src/memory.tests.
pub fn footprint(ranking: Ranking) -> Int { ranking.killers.size }
