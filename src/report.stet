// Adds up a trace's events and deaths, and writes the report that a person reads.
import unicode
import ./histogram { Histogram, Tally }
import ./killers { Killers }
import ./ledger { Killing, Ledger }
import ./merlin { Graveyard }
import ./names { Script }
import ./origins { Origin }
import ./ranking { Limit }
import ./tuning { Tuning }
import ./window { Window }

type Lifetimes { by_events: Histogram = Histogram(), by_bytes: Histogram = Histogram() }

// Returns the sum of the victims.
inline fn Lifetimes.add(edit self, killing: Killing) -> Tally {
  var killed = Tally {}
  for position in killing.victims {
    Origin { bytes, birth } = killing.origins[position]
    killed.add(bytes)
    @by_events.add(killing.time.events - birth.events, bytes)
    @by_bytes.add(killing.time.bytes - birth.bytes, bytes)
  }

  killed
}

pub type Report {
  ledger: Ledger = Ledger(),
  pub readonly lines: Int = 0,
  allocations: Int = 0,
  stores: Int = 0,
  lifetimes: Lifetimes = Lifetimes {},
  killers: Killers,
  tuning: Tuning?,
}

pub fn Report.new(top: Limit, take tuning: Tuning?) -> Report {
  Report { killers: Killers(top), tuning }
}

// Adds the next window, and calls visit for each of its events that killed something, latest first.
pub inline fn Report.add(
  edit self,
  window: Window,
  script: Script,
  graveyard: Graveyard,
  visit: fn(Killing),
) {
  start = @ledger.now
  @ledger.add(window.events.count(), script, graveyard, killing => {
    killed = @lifetimes.add(killing)
    @killers.add(window, killing.event, killed)
    if edit @tuning is some(tuning) { tuning.add_killing(window, killing, killed) }
    visit(killing)
  })

  @killers.finish_window(window, @lines)
  if edit @tuning is some(tuning) { tuning.finish_window(start, window, script) }
  @lines += window.line_count()
  @allocations += script.births.size
  @stores += window.events.stores
}

// A rejected trace has no report, and the text that its last sites would be read from is gone.
pub fn Report.stop_tuning(edit self) { @tuning = none }

pub fn Report.text(self) -> Text {
  var sections: List<Text> = [
    @totals(),
    @lifetimes.by_events.text("Lifetimes in events"),
    @lifetimes.by_bytes.text("Lifetimes in bytes allocated"),
  ]

  sections.append(@killers.tables())
  if @tuning is some(tuning) { sections.append(tuning.tables()) }
  sections.join("\n")
}

fn Report.totals(self) -> Text {
  events = @ledger.now.events
  allocated = Tally { objects: @allocations, bytes: @ledger.now.bytes }
  died = @lifetimes.by_events.total()
  kinds = [
    counted(allocated.objects, "allocation"),
    counted(@stores, "store"),
    counted(events - @allocations - @stores, "root change"),
  ]

  survived = Tally {
    objects: allocated.objects - died.objects,
    bytes: allocated.bytes - died.bytes,
  }

  rows: List<List<Text>> = [
    ["", "objects", "bytes"],
    tally_row("allocated", allocated),
    tally_row("died", died),
    tally_row("alive at the end", survived),
  ]

  totals = unicode.format_table(rows, [:left, :right, :right])
  "{counted(events, "event")}: {kinds.join(", ")}\n\n{totals}"
}

fn counted(count: Int, noun: Str) -> Text {
  "{count.with_commas()} {noun}{if count == 1 { "" } else { "s" }}"
}

fn tally_row(title: Str, tally: Tally) -> List<Text> {
  [title, tally.objects.with_commas(), tally.bytes.with_commas()]
}
