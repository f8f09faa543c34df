// Adds up a trace's events and deaths, and writes the report that a person reads.
import unicode
import ./histogram { Histogram, Tally }
import ./ranking { Limit, Ranking }
import ./trace { Event }
import ./tracker { Death }
import ./window { Window }

pub type Report {
  allocated: Tally = Tally {},
  stores: Int = 0,
  root_changes: Int = 0,
  died: Tally = Tally {},
  by_events: Histogram = Histogram(),
  by_bytes: Histogram = Histogram(),
  top_stores: Ranking,

  // These include allocations, which kill by replacing what a root held.
  top_root_changes: Ranking,
}

pub fn Report.new(top: Limit) -> Report {
  Report { top_stores: Ranking(top), top_root_changes: Ranking(top) }
}

pub fn Report.add_event(edit self, event: Event) {
  match event {
    :alloc(allocation) => @allocated.add(allocation.bytes)
    :store(_) => @stores += 1
    :root(_) => @root_changes += 1
  }
}

// The deaths have to be in order, and their events in the window.
pub fn Report.add_deaths(
  edit self,
  deaths: [Death],
  window: Window,
  events_before: Int,
  lines_before: Int,
) {
  for together in deaths.chunks_by(death => death.time.events) {
    var killed = Tally {}
    for death in together {
      killed.add(death.bytes)
      @died.add(death.bytes)
      @by_events.add(death.time.events - death.birth.events, death.bytes)
      @by_bytes.add(death.time.bytes - death.birth.bytes, death.bytes)
    }

    event = together[0].time.events - events_before - 1
    edit ranking = if window.event(event) is :store(_) { @top_stores } else { @top_root_changes }
    ranking.offer(lines_before + window.line_of(event), killed, window.text_of(event))
  }
}

pub fn Report.text(self) -> Text {
  sections = [
    @totals(),
    @by_events.text("Lifetimes in events"),
    @by_bytes.text("Lifetimes in bytes allocated"),
    @top_stores.text("Stores that killed the most bytes"),
    @top_root_changes.text("Root changes that killed the most bytes"),
  ]

  sections.join("\n")
}

fn Report.totals(self) -> Text {
  events = @allocated.objects + @stores + @root_changes
  kinds = [
    counted(@allocated.objects, "allocation"),
    counted(@stores, "store"),
    counted(@root_changes, "root change"),
  ]

  survived = Tally {
    objects: @allocated.objects - @died.objects,
    bytes: @allocated.bytes - @died.bytes,
  }

  rows: List<List<Text>> = [
    ["", "objects", "bytes"],
    tally_row("allocated", @allocated),
    tally_row("died", @died),
    tally_row("alive at the end", survived),
  ]

  totals = unicode.format_table(rows, [:left, :right, :right])
  "{counted(events, "event")}: {kinds.join(", ")}\n\n{totals}"
}

fn counted(count: Int, noun: Str) -> Text {
  "{count.with_commas()} {noun}{if count == 1 { "" } else { "s" }}"
}

fn tally_row(title: Str, tally: Tally) -> List<Text> {
  [title, tally.objects.with_commas(), tally.bytes.with_commas()]
}
