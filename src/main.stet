// The command line, and all of the program's input and output.
import cli
import io
import system
import ./analyzer { Analyzer, Interval, Settings, default_top }
import ./batch { Batch, Rejection }
import ./cutter { Cutter }
import ./ranking { Limit }

// Finds the event at which each object in a heap trace became unreachable.
data Options {
  trace: cli.FileOrDash?,      // the trace to read, instead of standard input
  annotated: cli.FileOrDash?,  // save the trace with its deaths, or with -, print only that
  top: Limit = default_top,    // list this many stores, and this many root changes
  interval: Interval?,         // collect after every N lines, which only affects time and memory
}

Options is cli.Cli {
  trace as "TRACE", annotated as "-a --annotate FILE", top as "--top N", interval as "--every N"
}

data OverwritesTrace {}

fn read_some(edit reader: io.Reader, edit into: [u8]) -> Int {
  count = min(reader.fill(1), into.size)
  into[..count].copy_from(reader.buffered()[..count])
  reader.skip(count)
  count
}

// Reads the whole trace, passes on the annotated trace in pieces, and returns the report.
fn analyze(trace_path: Path?, settings: Settings, write: fn([u8]) fails io.Error) -> Text {
  var analyzer = Analyzer(settings), cutter = Cutter(), batch = Batch(settings.annotates)
  var reader = io.reader_or_stdin(trace_path)
  while not cutter.has_ended {
    var read_error: io.Error? = none
    cutter.next(
      edit batch.window.text,
      analyzer.wanted_lines(),
      (edit into) => read_some(edit reader, edit into),
    ) catch e {
      read_error = e
    }

    analyzer.read(edit batch)
    write(batch.annotated)
    if batch.rejection is some(e) { fail e }
    if read_error is some(e) { fail e }
  }

  analyzer.report.text()
}

fn run(options: Options) {
  trace_path = options.trace?.path()
  settings = Settings {
    interval: options.interval,
    annotates: options.annotated is not none,
    top: options.top,
  }

  annotated = options.annotated else return io.write_stdout(analyze(trace_path, settings, _ => {}))

  annotated_path = annotated.path()
  if trace_path is some(from) and annotated_path is some(to) and io.is_same_file(from, to) {
    fail OverwritesTrace {}
  }

  var report = ""
  io.save_or_print(annotated_path, write => { report = analyze(trace_path, settings, write) })
  if annotated_path is not none { io.write_stdout(report) }
}

fn report_error(exit_code: u8, message: Str) -> u8 {
  io.report(exit_code, "merlin: {system.unquoted_line(message)}")
}

fn main() -> u8 {
  options = cli.read<Options>("merlin") catch e { return cli.report(e) }
  run(options) catch e {
    return match e {
      Rejection(rejection) => report_error(1, "line {rejection.line}: {rejection.reason}")
      OverwritesTrace(_) => report_error(2, "--annotate names the trace itself")
      io.Error(error) => report_error(2, "{error}")
    }
  }

  0
}
