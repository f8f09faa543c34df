// The tables that the report only has if they're asked for.
//
// A nursery has to see births and deaths in the order that they happened. The ledger dates a
// window's deaths latest first, so they wait here to be merged with its births.
import ./heap { ObjectRef }
import ./histogram { Tally }
import ./ledger { Killing, each_birth }
import ./names { Birth, Script }
import ./nursery { Capacity, Nursery }
import ./origins { Origin, Time }
import ./ranking { Limit }
import ./sites { Sites, collection_promotes_all }
import ./window { Window }

data Victim { object: ObjectRef, origin: Origin, time: Time }

pub type Tuning {
  nurseries: List<Nursery>,
  sites: Sites?,
  top: Limit,

  // The earliest is last.
  waiting: List<Victim> = [],
}
  claim if @sites is some(sites) and @nurseries.size > 0 { sites.adds_up_to(@nurseries[0]) }

// Returns none if there's nothing to add to the report.
pub fn Tuning.of(capacities: [Capacity], lists_sites: Bool, top: Limit) -> Tuning? {
  if capacities.is_empty() and not lists_sites { return none }
  Tuning {
    nurseries: capacities.map(capacity => Nursery(capacity)),
    sites: if lists_sites { Sites() } else { none },
    top,
  }
}

// A window's killings have to come latest first. `killed` is the sum of this one's victims.
pub fn Tuning.add_killing(edit self, window: Window, killing: Killing, killed: Tally) {
  if edit @sites is some(sites) { sites.add_killing(window.comment_of(killing.event), killed) }
  Killing { time, victims, dead, origins, .. } = killing
  for position in victims {
    @waiting.push(Victim { object: dead[position], origin: origins[position], time })
  }
}

// Call this after adding all of a window's killings. `start` is the end of the window before it.
pub fn Tuning.finish_window(edit self, start: Time, window: Window, script: Script) {
  each_birth(script, start, (index, origin) => {
    while @waiting.last() is some(death) and death.time.events < origin.birth.events {
      @add_next_death()
    }

    @add_birth(window, script.births[index], origin)
  })

  while not @waiting.is_empty() { @add_next_death() }
}

fn Tuning.add_birth(edit self, window: Window, birth: Birth, origin: Origin) {
  spec before = @nurseries
  for edit nursery in @nurseries { nursery.add_birth(origin) }
  if edit @sites is some(sites) {
    proof {
      if before.size > 0 { collection_promotes_all(sites, before[0], @nurseries[0]) }
    }

    sites.add_birth(window.comment_of(birth.event), birth.object, origin, @nurseries.first())
  }
}

fn Tuning.add_next_death(edit self) {
  Victim { object, origin, time } = @waiting.pop() else panic("a death is waiting")
  spec before = @nurseries
  for edit nursery in @nurseries { nursery.add_death(origin) }
  prove if before.size > 0 { @nurseries[0].follows_death(before[0], origin) }
  if edit @sites is some(sites) { sites.add_death(object, origin, time, @nurseries.first()) }
}

pub fn Tuning.tables(self) -> List<Text> {
  var tables = List<Text>()
  if not @nurseries.is_empty() { tables.push(nursery.table_of(@nurseries)) }
  if @sites is some(sites) {
    tables.push(sites.allocation_table(@top))
    tables.push(sites.killing_table(@top))
    if @nurseries.first() is some(first) { tables.push(sites.promotion_table(@top, first)) }
  }

  tables
}
