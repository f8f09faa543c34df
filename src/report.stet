// Adds up a trace's events and deaths, and writes the report that a person reads.
import unicode
import ./histogram { Histogram, Tally }
import ./trace { Event }
import ./tracker { Death }

pub type Report {
  allocated: Tally = Tally {},
  stores: Int = 0,
  root_changes: Int = 0,
  died: Tally = Tally {},
  by_events: Histogram = Histogram(),
  by_bytes: Histogram = Histogram(),
}

pub fn Report.new() -> Report { Report {} }

pub fn Report.add_event(edit self, event: Event) {
  match event {
    :alloc(allocation) => @allocated.add(allocation.bytes)
    :store(_) => @stores += 1
    :root(_) => @root_changes += 1
  }
}

pub fn Report.add_deaths(edit self, deaths: [Death]) {
  for death in deaths {
    @died.add(death.bytes)
    @by_events.add(death.time.events - death.birth.events, death.bytes)
    @by_bytes.add(death.time.bytes - death.birth.bytes, death.bytes)
  }
}

pub fn Report.text(self) -> Text {
  sections = [
    @totals(),
    @by_events.text("Lifetimes in events"),
    @by_bytes.text("Lifetimes in bytes allocated"),
  ]

  sections.join("\n")
}

fn Report.totals(self) -> Text {
  events = @allocated.objects + @stores + @root_changes
  kinds = [
    counted(@allocated.objects, "allocation"),
    counted(@stores, "store"),
    counted(@root_changes, "root change"),
  ]

  survived = Tally {
    objects: @allocated.objects - @died.objects,
    bytes: @allocated.bytes - @died.bytes,
  }

  rows: List<List<Text>> = [
    ["", "objects", "bytes"],
    tally_row("allocated", @allocated),
    tally_row("died", @died),
    tally_row("alive at the end", survived),
  ]

  totals = unicode.format_table(rows, [:left, :right, :right])
  "{counted(events, "event")}: {kinds.join(", ")}\n\n{totals}"
}

fn counted(count: Int, noun: Str) -> Text {
  "{count.with_commas()} {noun}{if count == 1 { "" } else { "s" }}"
}

fn tally_row(title: Str, tally: Tally) -> List<Text> {
  [title, tally.objects.with_commas(), tally.bytes.with_commas()]
}
