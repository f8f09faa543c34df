// Traces that use an object which isn't alive, and what the message should be, from README.md.
import random
import ./model { Model, random_trace }
import ./model_report { lines_for }
import ./trace { Event, RootChange, Store }

// None of the random traces' numberings has this.
const never_allocated: u64 = 123_456

pub data MisusedTrace {
  lines: List<Text>,
  line: Int,
  object: u64,

  // The line of the object's latest death, and how many died on the lines between that and the use.
  death_line: Int?,
  later_deaths: Int,
}

pub fn MisusedTrace.message(self, is_remembered: Bool) -> Text {
  if is_remembered and @death_line is some(died) {
    "line {@line}: object {@object} died at line {died}"
  } else {
    "line {@line}: object {@object} is dead, or was never allocated"
  }
}

// Puts one misuse in a random trace. What follows it may allocate and kill the same number again.
pub fn misused_trace(seed: u64, length: Int) -> MisusedTrace {
  var rng = random.new(seed), model = Model(), deaths = List<(u64, Int)>()
  events = random_trace(seed, length)
  cut = rng.between(length / 4, length - 1)
  for index, line in lines_for(events[..cut]) {
    if line.event is some(event) { model.apply(event) }
    for death in model.deaths[deaths.size..] { deaths.push((death.object, index + 1)) }
  }

  live = model.live_ids()
  absent = deaths.map(death => death.0).filter(id => not live.has(id)) + [never_allocated]
  object = absent[rng.below(absent.size)]
  misuse: Event = match (rng.below(4), rng.choice(live)) {
    (0, some(owner)) => :store(Store { object: owner, field: 0, target: object })
    (1, target) => :store(Store { object, field: 0, target })
    (2, _) => :store(Store { object, field: 0, target: rng.choice(absent) })
    else => :root(RootChange { root: 0, target: object })
  }

  through_misuse = events[..cut].list() + [misuse]
  death_line = deaths.last_where(death => death.0 == object)?.1
  MisusedTrace {
    lines: lines_for(through_misuse + events[cut..].list()).map(line => line.text),
    line: lines_for(through_misuse).size,
    object,
    death_line,
    later_deaths: deaths.count(death => death_line is some(died) and death.1 > died),
  }
}
