// The command line, and all of the program's input and output.
part early_sync

import cli
import cores
import io
import system { Disk, FileId, Fs, FsError, OpenFile, Overwrite, Stdin }
import tasks
import ./analyzer { Analyzer, Interval, Settings, default_top }
import ./batch { Batch, Rejection }
import ./cutter { Cutter }
import ./death_log { DeathLog }
import ./nursery { NurserySize }
import ./pipeline { Jobs, Schedule, Worker }
import ./ranking { Limit }

// With fewer lines than this in a window, passing it between cores costs more than it saves.
const min_shared_interval = 256

// For a trace that can't be read again. This many take 4 MB.
const remembered_deaths = 250_000

// Finds the event at which each object in a heap trace became unreachable.
//
// --nursery adds a table of the bytes that would die young in a nursery of SIZE bytes, and those
// that would be promoted. It's collected whenever an object doesn't fit, and one that's larger than
// SIZE bypasses it. A real nursery may promote more, since dead old objects can hold young ones.
//
// --sites adds tables of the sites that allocated the most bytes, and that killed the most. An
// event's site is the text after its first #. With --nursery too, a third table has the sites that
// had the most bytes promoted, for the first SIZE.
data Options {
  trace: cli.FileOrDash?,        // the trace to read, instead of standard input
  annotated: cli.FileOrDash?,    // save the trace with its deaths, or with -, print only that
  top: Limit = default_top,      // list this many stores, root changes and sites
  interval: Interval?,           // collect after every N lines, which only affects time and memory
  nurseries: List<NurserySize>,  // try a nursery of this size, such as 4096, 512K, 4M or 1G
  sites: Bool,                   // add up the bytes by site
}

Options is cli.Cli {
  trace as "TRACE",
  annotated as "-a --annotate FILE",
  top as "--top N",
  interval as "--every N",
  nurseries as "--nursery SIZE"
}

data OverwritesTrace {}

// A regular file is read straight into a window, up to the size that it had when it was opened.
data SizedFile { file: io.File, size: Size, at: Size = 0 }
type Source = unopened | file(SizedFile) | stream(io.Reader)

fn open(path: Path?) -> Source {
  file = io.open(path else return :stream(io.stdin()))
  stat = file.stat()
  if stat.kind is :file and stat.size > 0 {
    :file(SizedFile { file, size: stat.size })
  } else {
    :stream(file.into_reader())
  }
}

fn Source.read(edit self, path: Path?, edit into: [u8]) -> Int {
  if self is :unopened { self = open(path) }
  match edit self {
    :unopened => panic("it was just opened")
    :file(sized) => {
      count = min(sized.size - sized.at, into.size)
      if sized.file.read_at(sized.at, edit into[..count]) < count { fail sized.file.error(:busy) }
      sized.at += count
      count
    }
    :stream(reader) => {
      count = min(reader.fill(1), into.size)
      into[..count].copy_from(reader.buffered()[..count])
      reader.skip(count)
      count
    }
  }
}

// Goes back to the start of the trace, or returns false if it can't be read again.
fn Source.rewind(edit self) -> Bool {
  match edit self {
    :unopened => false
    :file(sized) => {
      sized.at = 0
      true
    }
    :stream(reader) => reader.size() is not none and reader.seek(0)
  }
}

// Passes the source from the worker that read it back to main's task.
type SourceHolder { source: Source = :unopened }

locked port UsedSource = SourceHolder { put, remove }

fn SourceHolder.put(edit self, take source: Source) { @source = source }

fn SourceHolder.remove(edit self) -> Source { replace(edit @source, :unopened) }

// `analyze` passes on the annotated trace in pieces, and returns the report.
fn write_results(
  options: Options,
  analyze: fn(fn([u8]) fails io.Error) -> Text fails Rejection | io.Error,
) {
  annotated = options.annotated else return io.write_stdout(analyze(_ => {}))
  var report = ""
  io.save_or_print(annotated.path(), write => { report = analyze(write) })
  if annotated.path() is not none { io.write_stdout(report) }
}

fn analyze_on_one_core(
  options: Options,
  settings: Settings,
  edit source: Source,
  write: fn([u8]) fails io.Error,
) -> Text {
  var analyzer = Analyzer(settings), batch = settings.new_batch(), cutter = Cutter()
  while not batch.is_last {
    batch.fill(
      edit cutter,
      analyzer.wanted_lines(),
      (edit into) => source.read(options.trace?.path(), edit into),
    )
    analyzer.read(edit batch)
    batch.finish(write)
  }

  analyzer.report.text()
}

fn run_worker(worker: Worker, options: Options, settings: Settings) {
  match worker {
    :reporter => with Disk, Fs = DraftWatcher {} {
      write_results(options, write => {
        report = pipeline.run_reporter(settings, write)
        if stop_syncer() is some(reason) and options.annotated?.path() is some(path) {
          fail io.error(path, reason)
        }

        report
      })
    }
    :reader => {
      var source = Source.unopened
      pipeline.run_reader((edit into) => source.read(options.trace?.path(), edit into))
      UsedSource.put(source)
    }
    :namer => pipeline.run_namer()
    :replayer => pipeline.run_replayer()
  }
}

// If it fails, it leaves the trace in `source`.
fn run_on_all_cores(options: Options, settings: Settings, edit source: Source) {
  is_saving = options.annotated?.path() is not none
  with Jobs = Schedule(settings), UsedSource = SourceHolder {} {
    cores.each(Worker.all.size + Int(is_saving), core => {
      if Worker.all.get(core) is some(worker) {
        run_worker(worker, options, settings)
      } else {
        run_syncer()
      }
    }) catch e {
      source = UsedSource.remove()
      fail e
    }
  }
}

// With no path, the trace is standard input, which may have been redirected from a file.
fn is_trace(file: Path, trace: Path?) -> Bool {
  if trace is some(path) { return io.is_same_file(path, file) }
  io.stat(file) is some(stat)
    and stat.kind is :file | :block_device
    and stat_of_stdin() is some(input)
    and stat.is_same_file(input)
}

// Stdin calls a file a stream once it's been partly read, or if it's open for writing too.
fn stat_of_stdin() -> io.Stat? {
  if Stdin.stat_file() is :ok(input) { input } else { io.stat("/dev/stdin") }
}

// Says whether the trace can be read again, as far as can be told before it's opened.
fn is_sized_file(trace: Path?) -> Bool {
  if trace is some(path) {
    return io.stat(path) is some(stat) and stat.kind is :file and stat.size > 0
  }

  Stdin.stat_file() is :ok(input) and input.size > 0
}

// If a rejection doesn't say where its object died, this reads the trace again to find out. The
// file may have changed, so the answer only counts if it's rejected for the same object at the same
// line.
fn with_death(rejection: Rejection, options: Options, edit source: Source) -> Rejection {
  // All that it can change is to add a death of the same object.
  claim result == rejection
    or (result.line == rejection.line
      and rejection.reason is :misuse(:not_alive(used))
      and result.reason is :dead(found)
      and found.object == used)

  :misuse(:not_alive(object)) = rejection.reason else return rejection
  settings = Settings { interval: options.interval, death_log: DeathLog.of_one(object) }
  {
    if source.rewind() {
      _ = analyze_on_one_core(options, settings, edit source, _ => {})
    }
  } catch e {
    if e is Rejection(again)
        and again.line == rejection.line
        and again.reason is :dead(death)
        and death.object == object {
      return again
    }
  }

  rejection
}

fn run(options: Options) {
  if options.annotated?.path() is some(file) and is_trace(file, options.trace?.path()) {
    fail OverwritesTrace {}
  }

  // A file's deaths aren't logged until one is needed, so that a sound trace pays nothing for them.
  settings = Settings {
    interval: options.interval,
    annotates: options.annotated is not none,
    top: options.top,
    nurseries: options.nurseries.map(size => size.bytes),
    lists_sites: options.sites,
    death_log: if is_sized_file(options.trace?.path()) {
      none
    } else {
      DeathLog(remembered_deaths)
    },
  }

  var source = Source.unopened
  {
    if cores.count() == 1 or (options.interval is some(lines) and lines < min_shared_interval) {
      write_results(options, write => analyze_on_one_core(options, settings, edit source, write))
    } else {
      run_on_all_cores(options, settings, edit source)
    }
  } catch Rejection(rejection) {
    fail with_death(rejection, options, edit source)
  }
}

fn report_error(exit_code: u8, message: Str) -> u8 {
  io.report(exit_code, "merlin: {system.unquoted_line(message)}")
}

fn main() -> u8 {
  options = cli.read<Options>("merlin") catch e { return cli.report(e) }
  run(options) catch e {
    return match e {
      Rejection(rejection) => report_error(1, rejection.message())
      OverwritesTrace(_) => report_error(2, "--annotate names the trace itself")
      io.Error(error) => report_error(2, "{error}")
    }
  }

  0
}
