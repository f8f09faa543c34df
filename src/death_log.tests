fn log_of(limit: DeathCount, deaths: [(ObjectId, Int)]) -> DeathLog {
  var log = DeathLog(limit)
  for (object, line) in deaths { log.add(Death { object, line }) }
  log
}

test "a number's latest death is the one that's found" {
  log = log_of(9, [(7, 2), (8, 2), (7, 5)])
  expect log.find(7)?.line == 5 and log.find(8)?.line == 2 and log.find(9) is none
}

test "a line's deaths are kept or forgotten together, however many it has" {
  var log = log_of(2, [(1, 4), (2, 4), (3, 4), (4, 6)])
  expect log.find(each(1, 2, 3))?.line == 4
  log.add(Death { object: 5, line: 7 })
  expect log.deaths.map(death => death.object) == [4, 5]
}

test "a log of one number keeps just its latest death, however many others follow" {
  var log = DeathLog.of_one(7)
  for line in 1..100 {
    log.add(Death { object: if line <= 30 { 7 } else { 8 }, line })
  }

  expect log.find(7)?.line == 30 and footprint(log) == 1
}

// For src/memory.tests.
pub fn footprint(log: DeathLog) -> Int { log.deaths.size }
