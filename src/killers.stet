// Ranks the stores that killed the most bytes, and the root changes that did.
import ./histogram { Tally }
import ./ranking { Limit, Ranking }
import ./window { Window }

data Contender { event: Int, killed: Tally }

pub type Killers {
  stores: Ranking,

  // These include allocations, which kill by replacing what a root held.
  root_changes: Ranking,

  // The lower of the two rankings' bars, which rules out most events whatever their kind.
  lowest_bar: Int = -1,

  // A ranking needs its lines in order, so a window's wait here. The earliest is last.
  contenders: List<Contender> = [],
}

pub fn Killers.new(top: Limit) -> Killers {
  Killers { stores: Ranking(top), root_changes: Ranking(top) }
}

// A window's events have to come latest first.
pub inline fn Killers.add(edit self, window: Window, event: Int, killed: Tally) {
  if killed.bytes <= @lowest_bar { return }
  bar = if window.is_store(event) { @stores.bar() } else { @root_changes.bar() }
  if killed.bytes > bar { @contenders.push(Contender { event, killed }) }
}

// Call this after adding all of a window's events.
pub inline fn Killers.finish_window(edit self, window: Window, lines_before: Int) {
  while @contenders.pop() is some(Contender { event, killed }) {
    edit ranking = if window.is_store(event) { @stores } else { @root_changes }
    ranking.offer(lines_before + window.line_of(event), killed, window.text_of(event))
    @lowest_bar = min(@stores.bar(), @root_changes.bar())
  }
}

pub fn Killers.tables(self) -> List<Text> {
  [
    @stores.text("Stores that killed the most bytes"),
    @root_changes.text("Root changes that killed the most bytes"),
  ]
}
