// Adds up a trace's events and deaths, and writes the report that a person reads.
import unicode
import ./annotation { Obituary }
import ./death_log { DeathLog }
import ./histogram { Histogram, Tally }
import ./ledger { Ledger }
import ./merlin { Graveyard }
import ./names { Script }
import ./origins { Origin }
import ./ranking { Limit, Ranking }
import ./trace { ObjectId }
import ./tuning { Death, Tuning }
import ./window { Window }

data Killing { event: Int, killed: Tally }

pub type Report {
  ledger: Ledger = Ledger(),
  pub readonly lines: Int = 0,
  allocations: Int = 0,
  stores: Int = 0,
  by_events: Histogram = Histogram(),
  by_bytes: Histogram = Histogram(),
  top_stores: Ranking,

  // These include allocations, which kill by replacing what a root held.
  top_root_changes: Ranking,
  tuning: Tuning?,
  pub readonly death_log: DeathLog?,
}

pub fn Report.new(top: Limit, take tuning: Tuning?, take death_log: DeathLog?) -> Report {
  Report { top_stores: Ranking(top), top_root_changes: Ranking(top), tuning, death_log }
}

// Adds the next window. If it's given the dead objects' ids, it also writes an obituary for each,
// latest first. The log of deaths needs those.
pub simd fn Report.add(
  edit self,
  window: Window,
  script: Script,
  graveyard: Graveyard,
  dead_ids: [ObjectId],
  edit obituaries: List<Obituary>,
) {
  start = @ledger.now
  first_event = start.events + 1
  store_bar = @top_stores.bar()
  root_bar = @top_root_changes.bar()
  var contenders = List<Killing>()
  @ledger.add(window.events.count(), script, graveyard, (time, victims, origins) => {
    event = time.events - first_event
    var killed = Tally {}
    for position in victims {
      Origin { bytes, birth } = origins[position]
      killed.add(bytes)
      @by_events.add(time.events - birth.events, bytes)
      @by_bytes.add(time.bytes - birth.bytes, bytes)
      if dead_ids.get(position) is some(object) {
        obituaries.push(Obituary { object, born: birth.events, event })
      }
    }

    if edit @tuning is some(tuning) {
      tuning.add_killing(window, event, killed)
      for position in victims {
        tuning.queue_death(Death {
          object: graveyard.dead[position],
          origin: origins[position],
          time,
        })
      }
    }

    if killed.bytes > min(store_bar, root_bar)
        and killed.bytes > (if window.is_store(event) { store_bar } else { root_bar }) {
      contenders.push(Killing { event, killed })
    }
  })

  for each in reverse contenders {
    edit ranking = if window.is_store(each.event) { @top_stores } else { @top_root_changes }
    ranking.offer(@lines + window.line_of(each.event), each.killed, window.text_of(each.event))
  }

  if edit @death_log is some(log) {
    for each in reverse obituaries {
      log.add(death_log.Death { object: each.object, line: @lines + window.line_of(each.event) })
    }
  }

  if edit @tuning is some(tuning) { tuning.finish_window(start, window, script) }
  @lines += window.line_count()
  @allocations += script.births.size
  @stores += window.events.stores
}

// A rejected trace has no report, and the text that its last sites would be read from is gone.
pub fn Report.stop_tuning(edit self) { @tuning = none }

pub fn Report.text(self) -> Text {
  var sections: List<Text> = [
    @totals(),
    @by_events.text("Lifetimes in events"),
    @by_bytes.text("Lifetimes in bytes allocated"),
    @top_stores.text("Stores that killed the most bytes"),
    @top_root_changes.text("Root changes that killed the most bytes"),
  ]

  if @tuning is some(tuning) { sections.append(tuning.tables()) }
  sections.join("\n")
}

fn Report.totals(self) -> Text {
  events = @ledger.now.events
  allocated = Tally { objects: @allocations, bytes: @ledger.now.bytes }
  died = @by_events.total()
  kinds = [
    counted(allocated.objects, "allocation"),
    counted(@stores, "store"),
    counted(events - @allocations - @stores, "root change"),
  ]

  survived = Tally {
    objects: allocated.objects - died.objects,
    bytes: allocated.bytes - died.bytes,
  }

  rows: List<List<Text>> = [
    ["", "objects", "bytes"],
    tally_row("allocated", allocated),
    tally_row("died", died),
    tally_row("alive at the end", survived),
  ]

  totals = unicode.format_table(rows, [:left, :right, :right])
  "{counted(events, "event")}: {kinds.join(", ")}\n\n{totals}"
}

fn counted(count: Int, noun: Str) -> Text {
  "{count.with_commas()} {noun}{if count == 1 { "" } else { "s" }}"
}

fn tally_row(title: Str, tally: Tally) -> List<Text> {
  [title, tally.objects.with_commas(), tally.bytes.with_commas()]
}
