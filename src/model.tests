// The slow and obvious way to find death times, which is to trace the whole heap after every event.
// It's written from the spec, and shares only types with the program.
import random
import ./origins { Time }
import ./trace { Allocation, Event, RootChange, Store }
import ./tracker { Misuse }

pub data Death { object: u64, bytes: Int, birth: Time, time: Time }
data ModelObject { id: u64, bytes: Int, birth: Time, fields: Map<u64, u64> = Map() }

pub type Model {
  pub readonly deaths: List<Death> = [],
  now: Time = Time {},
  live: List<ModelObject> = [],
  roots: Map<u64, u64> = Map(),
}

pub fn Model.new() -> Model { Model {} }

pub fn Model.live_ids(self) -> List<u64> { @live.map(object => object.id) }

pub fn Model.live_sizes(self) -> List<Int> { @live.map(object => object.bytes) }

pub fn Model.live_births(self) -> List<Int> { @live.map(object => object.birth.events) }

// Says why this event can't come next, if it can't.
pub fn Model.misuse(self, event: Event) -> Misuse? {
  live = @live_ids()
  used: List<u64?> = match event {
    :alloc(new) => return if live.has(new.object) { :still_alive(new.object) } else { none }
    :store(store) => [store.object, store.target]
    :root(change) => [change.target]
  }

  for target in used {
    if target is some(id) and not live.has(id) { return :not_alive(id) }
  }

  none
}

pub fn Model.apply(edit self, event: Event) {
  @now.events += 1
  match event {
    :alloc(new) => {
      @now.bytes += new.bytes
      @live.push(ModelObject { id: new.object, bytes: new.bytes, birth: @now })
      @roots[new.root] = new.object
    }
    :store(store) => for edit object in @live {
      if object.id == store.object { write(edit object.fields, store.field, store.target) }
    }
    :root(change) => write(edit @roots, change.root, change.target)
  }

  reachable = @reachable_from(@roots.values())
  for object in @live {
    if not reachable.has(object.id) {
      @deaths.push(Death {
        object: object.id,
        bytes: object.bytes,
        birth: object.birth,
        time: @now,
      })
    }
  }

  @live.retain(object => reachable.has(object.id))
}

fn write(edit references: Map<u64, u64>, key: u64, target: u64?) {
  if target is some(id) { references[key] = id } else { references.swap_remove(key) }
}

fn Model.reachable_from(self, starts: [u64]) -> Set<u64> {
  var reached = Set.of(starts)
  loop {
    size_before = reached.size
    for object in @live {
      if reached.has(object.id) { reached.extend(object.fields.values()) }
    }

    if reached.size == size_before { return reached }
  }
}

fn target_text(target: u64?) -> Text {
  if target is some(id) { "{id}" } else { "null" }
}

pub fn line_for(event: Event) -> Text {
  match event {
    :alloc(new) => "alloc {new.object} {new.bytes} r{new.root}"
    :store(store) => "store {store.object} {store.field} {target_text(store.target)}"
    :root(change) => "root r{change.root} {target_text(change.target)}"
  }
}

// The ways to number objects. They take different paths through the scanner and the annotations.
type Numbering = small | addresses | same_low_digits | every_length | largest

fn Numbering.id(self, n: Int) -> u64 {
  match self {
    :small => u64(n)
    :addresses => u64(140_230_000_000_000 + 16 * n)
    :same_low_digits => u64(100_000_000 * n + 7)
    :every_length => u64(10).pow(19 - n % 17) + u64(n / 17) - 1
    :largest => u64.max_value() - u64(n)
  }
}

// Equal sizes make ties, and the large ones are on either side of what the ledger can pack.
const usual_sizes: List<Int> = [0, 8, 16]

const large_sizes: List<Int> = [
  8,
  65_533,
  65_534,
  65_535,
  99_999_999,
  100_000_000,
  1 << 32,
  1 << 39,
]

fn pick(edit rng: random.Rng, choices: [Int]) -> Int { choices[rng.below(choices.size)] }

// Makes a trace that only uses live objects. The seed also picks its style, from a few objects that
// die at once to twenty in a tangle. Most new objects are linked in, or the heap would stay tiny.
pub fn random_trace(seed: u64, length: Int) -> List<Event> {
  var rng = random.new(seed), model = Model(), events = List<Event>()
  roots = rng.between(2, 5)
  fields = pick(edit rng, [1, 2, 3, 4, 12])
  stores_per_allocation = rng.between(1, 6)
  spacings = [1, 1, 100, 1 << 32]  // Large roots and fields take other paths than small ones.
  (root_spacing, field_spacing) = (pick(edit rng, spacings), pick(edit rng, spacings))
  numbering = Numbering.all[rng.below(Numbering.all.size)]
  sizes = [List.filled_by(100, size => size), usual_sizes, large_sizes][rng.below(3)]
  for _ in 0..length {
    live = model.live_ids()
    root = u64(rng.below(roots) * root_spacing)
    field = u64(rng.below(fields) * field_spacing)
    target = if rng.chance(0.1) { none } else { rng.choice(live) }
    event: Event = if rng.choice(live) is some(object)
        and rng.below(stores_per_allocation + 1) > 0 {
      if events.last() is some(:alloc(new)) {
        :store(Store { object, field, target: new.object })
      } else if rng.chance(0.15) {
        :root(RootChange { root, target })
      } else {
        :store(Store { object, field, target })
      }
    } else {
      // Like an address, an id is used again soon after its object dies.
      var n = rng.below(8)
      while live.has(numbering.id(n)) { n += 1 }
      :alloc(Allocation { object: numbering.id(n), bytes: pick(edit rng, sizes), root })
    }

    model.apply(event)
    events.push(event)
  }

  events
}

// Makes a heap of this many objects, each in a root, and then changes it at random.
pub fn large_trace(seed: u64, size: Int, length: Int) -> List<Event> {
  var rng = random.new(seed), model = Model(), events = List<Event>()
  for n in 0..size + length {
    live = model.live_ids()
    root = u64(if n < size { n } else { rng.below(size) })
    target = if rng.chance(0.1) { none } else { rng.choice(live) }
    event: Event = if n < size or rng.chance(0.25) {
      :alloc(Allocation { object: Numbering.addresses.id(n), bytes: rng.below(100), root })
    } else if rng.choice(live) is some(object) and rng.chance(0.6) {
      :store(Store { object, field: u64(8 * rng.below(2)), target })
    } else {
      :root(RootChange { root, target })
    }

    model.apply(event)
    events.push(event)
  }

  events
}
