import random
import ./ledger { Ledger }
import ./model { Death, Model, large_trace, line_for, random_trace }
import ./names { Names }
import ./origins { Origin }
import ./trace { Event }

// A tracker, with the stages that it needs before and after it.
type Rig {
  method: Method,
  tracker: Tracker = Tracker(),
  names: Names = Names(),
  ledger: Ledger = Ledger(),
  script: Script = Script {},
  graveyard: Graveyard = Graveyard {},
}

// How a rig checks uses. If it's `changing`, it also keeps running out of ranks.
type Method = sweeps | search(first_budget: Budget) | changing

// With the smallest budget nearly every search runs out, and with the largest few do.
const steady_methods: List<Method> = [
  :sweeps,
  :search(1),
  :search(default_first_budget),
  :search(8 * default_first_budget),
]

const methods: List<Method> = steady_methods + [Method.changing]

fn Rig.new(method: Method) -> Rig {
  match method {
    :sweeps => Rig { method }
    :search(first_budget) => Rig { method, tracker: Tracker { first_budget } }
    :changing => Rig { method, tracker: Tracker { heap: Heap(rank_limit: 12) } }
  }
}

fn Rig.replay(edit self, events: [Event]) fails Refusal {
  var window = Window()
  for event in events { window.text.extend("{line_for(event)}\n") }
  window.scan()
  wants_searcher = @method is :search(_)
    or (@method is :changing and @tracker.steps % 50 == 0 and @tracker.steps > 0)
  if wants_searcher and @tracker.searcher is none {
    @tracker.sweep(edit @graveyard)
    @tracker.start_searching()
    if @method is :changing { @tracker.search_end = @tracker.steps + 20 }
  }

  @names.resolve(window.events, edit @script)
  @tracker.replay(window, @script, edit @graveyard)
}

fn Rig.is_alive(edit self, id: u64) -> Bool {
  object = @names.find(id)
  if @tracker.heap.is_surely_alive(object) { return true }
  if @tracker.searcher is none { @tracker.sweep(edit @graveyard) }
  @tracker.is_alive(object)
}

// Collects without dating the deaths, so it can follow any number of replays.
fn Rig.discard_dead(edit self) {
  @tracker.collect(edit @graveyard)
  @names.release(@graveyard.dead)
  @graveyard.clear()
}

// Replays a window, and returns its deaths in the model's order.
fn Rig.run(edit self, events: [Event]) -> List<Death> fails Refusal {
  @replay(events)
  @tracker.collect(edit @graveyard)
  var deaths = List<Death>()
  @ledger.add(events.size, @script, @graveyard, killing => {
    for position in killing.victims {
      object = @names.id_of(killing.dead[position])
      Origin { bytes, birth } = killing.origins[position]
      deaths.push(Death { object, bytes, birth, time: killing.time })
    }
  })

  @names.release(@graveyard.dead)
  @graveyard.clear()
  deaths.sorted_by(death => (death.time.events, death.birth.events))
}

fn events_of(lines: Str) -> List<Event> { lines.split(';').filter_map(line => trace.parse(line)) }

// Replays a trace, with a collection after every so many events and one at the end.
fn deaths_of(events: [Event], interval: Int, method: Method) -> List<Death> {
  var rig = Rig(method), deaths = List<Death>()
  for window in events.chunks(interval) { deaths.append(rig.run(window)) }
  deaths
}

// Describes the deaths as OBJECT@EVENT. Each test that calls this runs at several intervals.
fn death_times(lines: Str) -> Text {
  deaths = deaths_of(events_of(lines), each(1, 2, 3, 1000), each(methods))
  deaths.map(death => "{death.object}@{death.time.events}").join(" ")
}

test "an object is stamped when it loses a reference, and not when it gains one" {
  var rig = Rig(:sweeps)
  rig.replay(events_of("alloc 1 8 r0; alloc 2 8 r1; store 1 0 2; store 1 0 null; root r0 2"))
  stamps = rig.graveyard.stamps.map(stamp => "{rig.names.id_of(stamp.object)}@{stamp.event + 1}")
  expect stamps == ["2@4", "1@5"]
}

test "an object dies when it loses its last reference" {
  expect death_times("alloc 1 8 r0; root r1 1; root r0 null; root r1 null; alloc 2 8 r0") == "1@4"
}

test "an object dies with its holder, long after its own stamp" {
  expect death_times("alloc 1 8 r0; alloc 2 8 r1; store 1 0 2; root r1 null; alloc 3 8 r0")
    == "1@5 2@5"
}

test "an object outlives a dead holder" {
  expect death_times("alloc 1 8 r0; alloc 2 8 r1; store 1 0 2; root r0 null; root r1 null")
    == "1@4 2@5"
}

test "a cycle dies when its last way in is cut" {
  cycle = "alloc 1 8 r0; alloc 2 8 r1; store 1 0 2; store 2 0 1"
  expect death_times("{cycle}; root r0 null; root r1 null") == "1@6 2@6"
  expect death_times("alloc 1 8 r0; store 1 0 1; root r0 null") == "1@3"
}

test "writing the same reference again kills nothing" {
  expect death_times("alloc 1 8 r0; alloc 2 8 r1; store 1 0 2; root r1 1; store 1 0 2; root r0 1")
    == ""
}

test "the allocations can add up to the largest Int, and no more" {
  full = "alloc 1 {Int.max_value()} r0; alloc 2 0 r0"
  expect_refused("{full}; alloc 3 1 r0", :too_many_bytes)
  expect_refused("{full}; alloc 2 1 r0", :still_alive(2))
}

test "deaths match tracing after every event, however seldom it collects" (seed: u64) {
  events = random_trace(seed, 200)
  var model = Model()
  for event in events { model.apply(event) }
  for interval in [1, 2, 7, 50, 1000] {
    for method in methods { expect deaths_of(events, interval, method) == model.deaths }
  }
}

// This states the rule directly, in case the model and the program share a mistake.
test "the members of a ring die at the same event" (seed: u64) {
  var rng = random.new(seed), events = List<Event>()
  size = rng.between(1, 20)
  for i in 0..size { events.append(events_of("alloc {i} 8 r{i}")) }
  for i in 0..size {
    events.append(events_of("store {i} 0 {(i + 1) % size}; store {i} 1 {rng.below(size)}"))
  }

  var roots = List.filled_by(size, i => i)
  rng.shuffle(edit roots)
  for root in roots { events.append(events_of("root r{root} null")) }
  deaths = deaths_of(events, rng.between(1, 100), methods[rng.below(methods.size)])
  expect deaths.size == size and deaths.all(death => death.time.events == events.size)
}

// Checks that the last event is the first to be refused, at several intervals.
fn expect_refused(lines: Str, misuse: Misuse) {
  events = events_of(lines)
  interval = each(1, 2, 3, 1000)
  method = each(methods)
  expect deaths_of(events[..events.size - 1], interval, method) succeeds
  _ = deaths_of(events, interval, method) catch refusal {
    expect refusal == Refusal { event: (events.size - 1) % interval, misuse }
    return
  }

  panic("the trace was accepted")
}

test "a dead object can't be written to, stored or put in a root" {
  use = each("store 1 0 null", "store 2 0 1", "root r1 1")
  expect_refused("alloc 1 8 r0; alloc 2 8 r0; {use}", :not_alive(1))
}

test "an object that was never allocated can't be used" {
  expect_refused("alloc 1 8 r0; store 1 0 2", :not_alive(2))
}

test "a member of a dead cycle can't be brought back, though it still has a reference" {
  cycle = "alloc 1 8 r0; alloc 2 8 r1; store 1 0 2; store 2 0 1"
  expect_refused("{cycle}; root r0 null; root r1 null; root r0 1", :not_alive(1))
}

test "an object that was alive at its last use dies with its holder" {
  held = "alloc 1 8 r0; alloc 2 8 r1; store 1 0 2; root r1 null; store 2 0 null"
  expect_refused("{held}; root r0 null; store 2 0 null", :not_alive(2))
}

test "an id can be allocated again once its object is dead, and not before" {
  expect death_times("alloc 1 8 r0; root r0 null; alloc 1 8 r0; root r1 1; root r0 null") == "1@2"
  expect_refused("alloc 1 8 r0; alloc 1 8 r0", :still_alive(1))
  expect_refused(
    "alloc 1 8 r0; alloc 2 8 r1; store 2 0 1; root r0 2; alloc 1 8 r0",
    :still_alive(1),
  )
}

// Asking about an object changes the forest, so the seed also picks how often this asks.
test "every object is alive exactly when tracing finds it" (seed: u64) {
  var rng = random.new(seed), model = Model()
  var rig = Rig([Method.sweeps, :search(1 << rng.below(6)), :changing][rng.below(3)])
  interval = rng.choice([3, 40, 1000]) else panic("there are choices")
  questions_in_100 = rng.choice([1, 10, 100]) else panic("there are choices")
  events = random_trace(seed, 200)
  var ids = Set.of(List.filled_by(30, id => u64(id)))
  ids.extend(events.filter_map(event => if event is :alloc(new) { new.object } else { none }))
  for index, event in events {
    rig.replay([event])
    model.apply(event)
    if index % interval == 0 { rig.discard_dead() }
    live = model.live_ids()
    for id in ids {
      if rng.below(100) < questions_in_100 { expect rig.is_alive(id) == live.has(id) }
    }

    if rig.tracker.searcher is some(each) { searcher.expect_sound(each) }
  }
}

// The heap remembers only 1,024 of the objects that are in roots, so these compete for places.
test "a large heap agrees with the model, and a use of any object that just died is refused" {
  set_time_limit(120s)
  events = large_trace(1, 1400, 2000)
  var model = Model(), rig = Rig(:sweeps)
  for index, event in events {
    earlier_deaths = model.deaths.size
    model.apply(event)
    rig.replay([event])
    for death in model.deaths[earlier_deaths..] {
      var misled = copy rig
      expect misled.replay(events_of("root r0 {death.object}")) fails Refusal { event: 0, .. }
    }

    if index % 500 == 0 { rig.discard_dead() }
  }

  expect model.live_ids().size > 1024 and model.deaths.size > 200
  for interval in [50, 10_000] {
    for method in steady_methods { expect deaths_of(events, interval, method) == model.deaths }
  }
}

// Tries every sequence of these events up to a length, including those that have to be refused.
// There's no collection until the end of each.
fn explore(start: Rig, so_far: [Event], model: Model, events: [Event], depth: Int) {
  if depth == 0 { return }
  for event in events {
    var rig = copy start
    longer = so_far.list() + [event]
    deaths = rig.run(longer) catch refusal {
      expect refusal.event == so_far.size and refusal.misuse == model.misuse(event)
      continue
    }

    expect model.misuse(event) is none
    var next_model = copy model
    next_model.apply(event)
    expect deaths == next_model.deaths
    explore(start, longer, next_model, events, depth - 1)
  }
}

test "every three events after a ring is built agree with the model" {
  var events = List<Event>(), model = Model()
  rig = Rig(each(steady_methods))
  for target in ["1", "2", "3", "null"] {
    events.append(events_of("root r0 {target}; root r1 {target}; store 1 1 {target}"))
    for object in 1..=3 { events.append(events_of("store {object} 0 {target}")) }
  }

  events.append(events_of("alloc 2 8 r0"))
  ring = "alloc 1 8 r0; alloc 2 8 r1; store 1 0 2; alloc 3 8 r1; store 2 0 3; store 3 0 1"
  for event in events_of(ring) { model.apply(event) }
  explore(rig, events_of(ring), model, events, 3)
}

// For src/memory.tests.
pub fn footprint(tracker: Tracker) -> Int {
  heap.footprint(tracker.heap) + (tracker.searcher.map(each => searcher.footprint(each)) else 0)
}
