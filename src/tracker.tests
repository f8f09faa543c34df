import random
import ./model { Model, random_trace }
import ./trace

fn events_of(lines: Str) -> List<Event> { lines.split(';').filter_map(line => trace.parse(line)) }

// Replays a trace, with a collection after every so many events and one at the end.
fn deaths_of(events: [Event], interval: Int) -> List<Death> {
  var tracker = Tracker(), deaths = List<Death>()
  for index, event in events {
    tracker.apply(event)
    if (index + 1) % interval == 0 { deaths.append(tracker.collect()) }
  }

  deaths + tracker.collect()
}

// Describes the deaths as OBJECT@EVENT. Each test that calls this runs at several intervals.
fn death_times(lines: Str) -> Text {
  deaths = deaths_of(events_of(lines), each(1, 2, 3, 1000))
  deaths.map(death => "{death.object}@{death.time.events}").join(" ")
}

test "an object dies when it loses its last reference" {
  expect death_times("alloc 1 8 r0; root r1 1; root r0 null; root r1 null; alloc 2 8 r0") == "1@4"
}

test "an object dies with its holder, long after its own stamp" {
  expect death_times("alloc 1 8 r0; alloc 2 8 r1; store 1 0 2; root r1 null; alloc 3 8 r0")
    == "1@5 2@5"
}

test "an object outlives a dead holder" {
  expect death_times("alloc 1 8 r0; alloc 2 8 r1; store 1 0 2; root r0 null; root r1 null")
    == "1@4 2@5"
}

test "a cycle dies when its last way in is cut" {
  cycle = "alloc 1 8 r0; alloc 2 8 r1; store 1 0 2; store 2 0 1"
  expect death_times("{cycle}; root r0 null; root r1 null") == "1@6 2@6"
  expect death_times("alloc 1 8 r0; store 1 0 1; root r0 null") == "1@3"
}

test "writing the same reference again kills nothing" {
  expect death_times("alloc 1 8 r0; alloc 2 8 r1; store 1 0 2; root r1 1; store 1 0 2; root r0 1")
    == ""
}

test "the allocations can add up to the largest Int, and no more" {
  var tracker = Tracker()
  for event in events_of("alloc 1 {Int.max_value()} r0; alloc 2 0 r0") { tracker.apply(event) }
  expect tracker.apply(events_of("alloc 3 1 r0")[0]) fails :too_many_bytes
  expect tracker.now == Time { events: 2, bytes: Int.max_value() }
}

test "deaths match tracing after every event, however seldom it collects" (seed: u64) {
  events = random_trace(seed, 200)
  var model = Model()
  for event in events { model.apply(event) }
  for interval in [1, 2, 7, 50, 1000] { expect deaths_of(events, interval) == model.deaths }
}

// This states the rule directly, in case the model and the program share a mistake.
test "the members of a ring die at the same event" (seed: u64) {
  var rng = random.new(seed), events = List<Event>()
  size = rng.between(1, 20)
  for i in 0..size { events.append(events_of("alloc {i} 8 r{i}")) }
  for i in 0..size {
    events.append(events_of("store {i} 0 {(i + 1) % size}; store {i} 1 {rng.below(size)}"))
  }

  var roots = List.filled_by(size, i => i)
  rng.shuffle(edit roots)
  for root in roots { events.append(events_of("root r{root} null")) }
  deaths = deaths_of(events, rng.between(1, 100))
  expect deaths.size == size and deaths.all(death => death.time.events == events.size)
}
