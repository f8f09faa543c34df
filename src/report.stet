// Adds up a trace's events and deaths, and writes the report that a person reads.
import unicode
import ./trace { ByteCount, Event }
import ./tracker { Death }

// No sum of bytes can overflow, because the tracker refuses a trace whose allocations would.
data Tally { objects: Int = 0, bytes: ByteCount = 0 }

fn Tally.add(edit self, bytes: ByteCount) {
  @objects += 1
  @bytes += bytes
}

pub type Report {
  allocated: Tally = Tally {},
  stores: Int = 0,
  root_changes: Int = 0,
  died: Tally = Tally {},
}

pub fn Report.new() -> Report { Report {} }

pub fn Report.add_event(edit self, event: Event) {
  match event {
    :alloc(allocation) => @allocated.add(allocation.bytes)
    :store(_) => @stores += 1
    :root(_) => @root_changes += 1
  }
}

pub fn Report.add_deaths(edit self, deaths: [Death]) {
  for death in deaths { @died.add(death.bytes) }
}

pub fn Report.text(self) -> Text {
  events = @allocated.objects + @stores + @root_changes
  kinds = [
    counted(@allocated.objects, "allocation"),
    counted(@stores, "store"),
    counted(@root_changes, "root change"),
  ]

  survived = Tally {
    objects: @allocated.objects - @died.objects,
    bytes: @allocated.bytes - @died.bytes,
  }

  rows: List<List<Text>> = [
    ["", "objects", "bytes"],
    tally_row("allocated", @allocated),
    tally_row("died", @died),
    tally_row("alive at the end", survived),
  ]

  totals = unicode.format_table(rows, [:left, :right, :right])
  "{counted(events, "event")}: {kinds.join(", ")}\n\n{totals}"
}

fn counted(count: Int, noun: Str) -> Text {
  "{count.with_commas()} {noun}{if count == 1 { "" } else { "s" }}"
}

fn tally_row(title: Str, tally: Tally) -> List<Text> {
  [title, tally.objects.with_commas(), tally.bytes.with_commas()]
}
