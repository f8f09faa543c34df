// The tables that the report only has if they're asked for.
//
// A nursery has to see births and deaths in the order that they happened. The ledger dates a
// window's deaths latest first, so they wait here to be merged with its births.
import ./names { Script }
import ./nursery { Capacity, Nursery }
import ./origins { Origin, Time }

data Death { origin: Origin, time: Time }

pub type Tuning {
  nurseries: List<Nursery>,

  // The earliest is last.
  waiting: List<Death> = [],
}

// Returns none if there's nothing to add to the report.
pub fn Tuning.of(capacities: [Capacity]) -> Tuning? {
  if capacities.is_empty() { return none }
  Tuning { nurseries: capacities.map(capacity => Nursery(capacity)) }
}

// Takes the objects that an event killed, as the ledger gives them.
pub fn Tuning.add_killing(edit self, time: Time, victims: [u32], origins: [Origin]) {
  for position in victims { @waiting.push(Death { origin: origins[position], time }) }
}

// Call this after adding all of a window's killings. `start` is the end of the window before it.
pub fn Tuning.finish_window(edit self, start: Time, script: Script) {
  var total = start.bytes
  for each in script.births {
    birth = Time { events: start.events + each.event + 1, bytes: each.total }
    while @waiting.last() is some(death) and death.time.events < birth.events { @add_next_death() }
    @add_birth(Origin { bytes: each.total - total, birth })
    total = each.total
  }

  while not @waiting.is_empty() { @add_next_death() }
}

fn Tuning.add_birth(edit self, origin: Origin) {
  for edit each in @nurseries { each.add_birth(origin) }
}

fn Tuning.add_next_death(edit self) {
  death = @waiting.pop() else panic("a death is waiting")
  for edit each in @nurseries { each.add_death(death.origin) }
}

pub fn Tuning.tables(self) -> List<Text> { [nursery.table_of(@nurseries)] }
