// The tables that the report only has if they're asked for.
//
// A nursery has to see births and deaths in the order that they happened. The ledger dates a
// window's deaths latest first, so they wait here to be merged with its births.
import ./heap { ObjectRef }
import ./histogram { Tally }
import ./names { Script }
import ./nursery { Capacity, Nursery }
import ./origins { Origin, Time }
import ./ranking { Limit }
import ./sites { Sites }
import ./window { Window }

pub data Death { object: ObjectRef, origin: Origin, time: Time }

pub type Tuning {
  nurseries: List<Nursery>,
  sites: Sites?,
  top: Limit,

  // The earliest is last.
  waiting: List<Death> = [],
}

// Returns none if there's nothing to add to the report.
pub fn Tuning.of(capacities: [Capacity], lists_sites: Bool, top: Limit) -> Tuning? {
  if capacities.is_empty() and not lists_sites { return none }
  Tuning {
    nurseries: capacities.map(capacity => Nursery(capacity)),
    sites: if lists_sites { Sites() } else { none },
    top,
  }
}

// A window's deaths have to come latest first.
pub fn Tuning.queue_death(edit self, death: Death) { @waiting.push(death) }

pub fn Tuning.add_killing(edit self, window: Window, event: Int, killed: Tally) {
  if edit @sites is some(sites) { sites.add_killing(window.comment_of(event), killed) }
}

// Call this after queuing all of a window's deaths. `start` is the end of the window before it.
pub fn Tuning.finish_window(edit self, start: Time, window: Window, script: Script) {
  var total = start.bytes
  for each in script.births {
    birth = Time { events: start.events + each.event + 1, bytes: each.total }
    while @waiting.last() is some(death) and death.time.events < birth.events { @add_next_death() }
    origin = Origin { bytes: each.total - total, birth }
    for edit nursery in @nurseries { nursery.add_birth(origin) }
    if edit @sites is some(sites) {
      sites.add_birth(window.comment_of(each.event), each.object, origin, @nurseries.first())
    }

    total = each.total
  }

  while not @waiting.is_empty() { @add_next_death() }
}

fn Tuning.add_next_death(edit self) {
  Death { object, origin, time } = @waiting.pop() else panic("a death is waiting")
  for edit nursery in @nurseries { nursery.add_death(origin) }
  if edit @sites is some(sites) { sites.add_death(object, origin, time, @nurseries.first()) }
}

pub fn Tuning.tables(self) -> List<Text> {
  var tables = List<Text>()
  if not @nurseries.is_empty() { tables.push(nursery.table_of(@nurseries)) }
  if @sites is some(sites) {
    tables.push(sites.allocation_table(@top))
    tables.push(sites.killing_table(@top))
    if @nurseries.first() is some(first) { tables.push(sites.promotion_table(@top, first)) }
  }

  tables
}
