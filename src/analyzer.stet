// Takes a trace a window at a time, and collects after each.
import ./ranking { Limit }
import ./report { Report }
import ./tracker { Misuse, Tracker }
import ./window { Window }

// Below this, a collection's fixed costs would start to show.
const min_interval = 16_384

pub const default_top = 10

pub type Interval = Int where it >= 1, "has to be at least 1"

pub data Settings { interval: Interval? = none, annotates: Bool = false, top: Limit = default_top }
pub data Rejection { line: Int, reason: Text }

pub type Analyzer {
  settings: Settings,
  tracker: Tracker = Tracker(),
  pub readonly report: Report,
  lines: Int = 0,
}

pub fn Analyzer.new(settings: Settings) -> Analyzer {
  Analyzer { settings, report: Report(settings.top) }
}

// A collection takes time in proportion to the heap. So by default we wait for as many lines as the
// heap has objects and fields, which keeps the cost of each line constant.
pub fn Analyzer.wanted_lines(self) -> Int {
  @settings.interval else max(min_interval, @tracker.heap_size())
}

// Brings the report up to date with the window's lines, as far as any that's rejected. Returns the
// next part of the annotated trace, which is empty unless the settings ask for it.
pub fn Analyzer.read(edit self, edit window: Window) -> (List<u8>, Rejection?) {
  window.scan()
  events_before = @tracker.now.events
  var reason: Text? = window.mistake?.message
  for index in 0..window.events.size {
    event = window.event(index)
    @tracker.apply(event) catch misuse {
      reason = misuse.message()
      break
    }

    @report.add_event(event)
  }

  accepted = @tracker.now.events - events_before
  rejection =
    reason.map(text => Rejection { line: @lines + window.line_of(accepted), reason: text })
  if rejection is not none { window.cut_before(accepted) }
  deaths = @tracker.collect()
  @report.add_deaths(deaths, window, events_before, @lines)
  @lines += window.line_count()
  (if @settings.annotates { window.annotated(deaths, events_before) } else { [] }, rejection)
}
