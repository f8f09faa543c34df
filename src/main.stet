// The command line, and all of the program's input and output.
part early_sync

import cli
import cores
import io
import system { Disk, FileId, Fs, FsError, OpenFile, Overwrite, Stdin }
import tasks
import ./analyzer { Analyzer, Interval, Settings, default_top }
import ./batch { Batch, Rejection }
import ./cutter { Cutter }
import ./death_log { DeathLog }
import ./nursery { NurserySize }
import ./pipeline { Jobs, Schedule, Worker }
import ./ranking { Limit }
import ./source { Source }

// With fewer lines than this in a window, passing it between cores costs more than it saves.
const min_shared_interval = 256

// For a trace that can't be read again. This many take 4 MB.
const remembered_deaths = 250_000

// Finds the event at which each object in a heap trace became unreachable.
//
// --nursery adds a table of the bytes that would die young in a nursery of SIZE bytes, and those
// that would be promoted. It's collected whenever an object doesn't fit, and one that's larger than
// SIZE bypasses it. A real nursery may promote more, since dead old objects can hold young ones.
//
// --sites adds tables of the sites that allocated the most bytes, and that killed the most. An
// event's site is the text after its first #. With --nursery too, a third table has the sites that
// had the most bytes promoted, for the first SIZE.
data Options {
  trace: cli.FileOrDash?,        // the trace to read, instead of standard input
  annotated: cli.FileOrDash?,    // save the trace with its deaths, or with -, print only that
  top: Limit = default_top,      // list this many stores, root changes and sites
  interval: Interval?,           // collect after every N lines, which only affects time and memory
  nurseries: List<NurserySize>,  // try a nursery of this size, such as 4096, 512K, 4M or 1G
  sites: Bool,                   // add up the bytes by site
}

Options is cli.Cli {
  trace as "TRACE",
  annotated as "-a --annotate FILE",
  top as "--top N",
  interval as "--every N",
  nurseries as "--nursery SIZE"
}

data OverwritesTrace {}

// A worker can't edit a variable of the task that started it. So the source is passed through this
// to the reader, and back again for a second reading.
type SourceSlot { source: Source? }

locked port SharedSource = SourceSlot { put, remove }

fn SourceSlot.put(edit self, take source: Source) { @source = source }

fn SourceSlot.remove(edit self) -> Source { @source.take() else panic("it's always put back") }

// `analyze` passes on the annotated trace in pieces, and returns the report.
fn write_results(
  options: Options,
  analyze: fn(fn([u8]) fails io.Error) -> Text fails Rejection | io.Error,
) {
  annotated = options.annotated else return io.write_stdout(analyze(_ => {}))
  var report = ""
  io.save_or_print(annotated.path(), write => { report = analyze(write) })
  if annotated.path() is not none { io.write_stdout(report) }
}

fn analyze_on_one_core(
  settings: Settings,
  edit source: Source,
  write: fn([u8]) fails io.Error,
) -> Text {
  var analyzer = Analyzer(settings), batch = settings.new_batch(), cutter = Cutter()
  while not batch.is_last {
    batch.fill(edit cutter, analyzer.wanted_lines(), (edit into) => source.read(edit into))
    analyzer.read(edit batch)
    batch.finish(write)
  }

  analyzer.report.text()
}

fn run_worker(worker: Worker, options: Options, settings: Settings) {
  match worker {
    :reporter => with Disk, Fs = DraftWatcher {} {
      write_results(options, write => {
        report = pipeline.run_reporter(settings, write)
        if stop_syncer() is some(reason) and options.annotated?.path() is some(path) {
          fail io.error(path, reason)
        }

        report
      })
    }
    :reader => {
      var source = SharedSource.remove()
      pipeline.run_reader((edit into) => source.read(edit into))
      SharedSource.put(source)
    }
    :namer => pipeline.run_namer()
    :replayer => pipeline.run_replayer()
  }
}

fn run_workers(options: Options, settings: Settings) {
  is_saving = options.annotated?.path() is not none
  with Jobs = Schedule(settings) {
    cores.each(Worker.all.size + Int(is_saving), core => {
      if Worker.all.get(core) is some(worker) {
        run_worker(worker, options, settings)
      } else {
        run_syncer()
      }
    })
  }
}

fn run_on_all_cores(options: Options, settings: Settings, take source: Source) {
  with SharedSource = SourceSlot { source } {
    run_workers(options, settings) catch Rejection(rejection) {
      fail with_death(rejection, settings.interval, SharedSource.remove())
    }
  }
}

fn run_on_one_core(options: Options, settings: Settings, take source: Source) {
  write_results(
    options,
    write => analyze_on_one_core(settings, edit source, write),
  ) catch Rejection(rejection) {
    fail with_death(rejection, settings.interval, source)
  }
}

// With no path, the trace is standard input, which may have been redirected from a file.
fn is_trace(file: Path, trace: Path?) -> Bool {
  if trace is some(path) { return io.is_same_file(path, file) }
  io.stat(file) is some(stat)
    and stat.kind is :file | :block_device
    and stat_of_stdin() is some(input)
    and stat.is_same_file(input)
}

// Stdin calls a file a stream once it's been partly read, or if it's open for writing too.
fn stat_of_stdin() -> io.Stat? {
  if Stdin.stat_file() is :ok(input) { input } else { io.stat("/dev/stdin") }
}

// If a rejection doesn't say where its object died, this reads the trace again to find out. The
// file may have changed, so the answer only counts if it's rejected for the same object at the same
// line.
fn with_death(rejection: Rejection, interval: Interval?, take source: Source) -> Rejection {
  // All that it can change is to add a death of the same object.
  claim result == rejection
    or (result.line == rejection.line
      and rejection.reason is :misuse(:not_alive(used))
      and result.reason is :dead(found)
      and found.object == used)

  :misuse(:not_alive(object)) = rejection.reason else return rejection
  if not source.can_rewind() { return rejection }
  settings = Settings { interval, death_log: DeathLog.of_one(object) }
  {
    source.rewind()
    _ = analyze_on_one_core(settings, edit source, _ => {})
  } catch e {
    if e is Rejection(again)
        and again.line == rejection.line
        and again.reason is :dead(death)
        and death.object == object {
      return again
    }
  }

  rejection
}

fn run(options: Options) {
  if options.annotated?.path() is some(file) and is_trace(file, options.trace?.path()) {
    fail OverwritesTrace {}
  }

  source = Source.open(options.trace?.path())

  // A file's deaths aren't logged until one is needed, so that a sound trace pays nothing for them.
  settings = Settings {
    interval: options.interval,
    annotates: options.annotated is not none,
    top: options.top,
    nurseries: options.nurseries.map(size => size.bytes),
    lists_sites: options.sites,
    death_log: if source.can_rewind() { none } else { DeathLog(remembered_deaths) },
  }

  if cores.count() == 1 or (options.interval is some(lines) and lines < min_shared_interval) {
    run_on_one_core(options, settings, source)
  } else {
    run_on_all_cores(options, settings, source)
  }
}

fn report_error(exit_code: u8, message: Str) -> u8 {
  io.report(exit_code, "merlin: {system.unquoted_line(message)}")
}

fn main() -> u8 {
  options = cli.read<Options>("merlin") catch e { return cli.report(e) }
  run(options) catch e {
    return match e {
      Rejection(rejection) => report_error(1, rejection.message())
      OverwritesTrace(_) => report_error(2, "--annotate names the trace itself")
      io.Error(error) => report_error(2, "{error}")
    }
  }

  0
}
