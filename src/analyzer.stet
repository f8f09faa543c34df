// Takes a trace a window at a time, and collects after each.
import io
import ./batch { Batch }
import ./cutter { Cutter }
import ./death_log { DeathLog }
import ./names { Names }
import ./nursery { Capacity }
import ./ranking { Limit }
import ./report { Report }
import ./source { Source }
import ./tracker { Tracker }
import ./tuning { Tuning }

pub const default_top = 10

pub type Interval = Int where it >= 1, "has to be at least 1"

pub data Settings {
  interval: Interval? = none,
  annotates: Bool = false,
  top: Limit = default_top,
  nurseries: List<Capacity> = [],
  lists_sites: Bool = false,

  // An empty log, if a rejection should say where a dead object died.
  death_log: DeathLog? = none,
}

pub fn Settings.new_report(self) -> Report {
  Report(@top, Tuning.of(@nurseries, @lists_sites, @top))
}

pub fn Settings.new_batch(self) -> Batch { Batch(@annotates, logs_deaths: @death_log is not none) }

pub type Analyzer {
  settings: Settings,
  names: Names = Names(),
  tracker: Tracker = Tracker(),
  pub readonly report: Report,
  death_log: DeathLog?,
}

pub fn Analyzer.new(settings: Settings) -> Analyzer {
  Analyzer { settings, report: settings.new_report(), death_log: settings.death_log }
}

pub fn Analyzer.wanted_lines(self) -> Int? { @settings.interval else @tracker.wanted_lines() }

// Takes a batch through every stage.
pub fn Analyzer.read(edit self, edit batch: Batch) {
  batch.window.scan()
  batch.resolve(edit @names)
  batch.replay(edit @tracker)
  batch.release(edit @names)
  batch.settle(edit @report, edit @death_log)
  batch.annotate()
}

// Passes on the annotated trace in pieces, and returns the report.
pub fn analyze_on_one_core(
  settings: Settings,
  edit source: Source,
  write: fn([u8]) fails io.Error,
) -> Text {
  var analyzer = Analyzer(settings), batch = settings.new_batch(), cutter = Cutter()
  while not batch.is_last {
    batch.fill(edit cutter, analyzer.wanted_lines(), (edit into) => source.read(edit into))
    analyzer.read(edit batch)
    batch.finish(write)
  }

  analyzer.report.text()
}
