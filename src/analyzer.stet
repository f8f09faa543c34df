// Takes a trace a line at a time, and decides when to collect.
import ./ranking { Limit }
import ./report { Report }
import ./trace { SyntaxError }
import ./tracker { Misuse, Tracker }
import ./window { Window }

// Below this, a collection's fixed costs would start to show.
const min_interval = 16_384

pub const default_top = 10

pub type Interval = Int where it >= 1, "has to be at least 1"

pub data Settings { interval: Interval? = none, annotates: Bool = false, top: Limit = default_top }
pub data Rejection { line: Int, reason: Text }

pub type Analyzer {
  settings: Settings,
  tracker: Tracker = Tracker(),
  window: Window = Window(),
  pub readonly report: Report,
  lines: Int = 0,
  lines_until_due: Int,
}

pub fn Analyzer.new(settings: Settings) -> Analyzer {
  Analyzer { settings, report: Report(settings.top), lines_until_due: next_interval(settings, 0) }
}

// A collection takes time in proportion to the heap. So by default we wait for as many lines as the
// heap has objects and fields, which keeps the cost of each line constant.
fn next_interval(settings: Settings, heap_size: Int) -> Int {
  settings.interval else max(min_interval, heap_size)
}

pub fn Analyzer.read_line(edit self, line: [u8]) fails Rejection {
  @lines += 1
  @lines_until_due -= 1
  @apply(line) catch e {
    reason: Text = match e {
      SyntaxError(mistake) => mistake.message
      Misuse(misuse) => misuse.message()
    }

    fail Rejection { line: @lines, reason }
  }
}

fn Analyzer.apply(edit self, line: [u8]) {
  event = trace.parse(line) else return @window.add_filler(line)
  @tracker.apply(event)
  @window.add_event(@lines, event is :store(_), line)
  @report.add_event(event)
}

pub fn Analyzer.is_collection_due(self) -> Bool { @lines_until_due <= 0 }

// Brings the report up to date with every line so far, and returns the next part of the annotated
// trace, which is empty unless the settings ask for it.
pub fn Analyzer.collect(edit self) -> List<u8> {
  deaths = @tracker.collect()
  @report.add_deaths(deaths, @window)
  annotated = if @settings.annotates { @window.annotated(deaths) } else { [] }
  @window.clear()
  @lines_until_due = next_interval(@settings, @tracker.heap_size())
  annotated
}
