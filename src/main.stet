// The command line, and all of the program's input and output.
import cli
import io
import system
import ./analyzer { Analyzer, Interval, Rejection, Settings }

// Finds the event at which each object in a heap trace became unreachable.
data Options {
  trace: cli.FileOrDash?,  // the trace to read, instead of standard input
  interval: Interval?,     // collect after every N lines, which only affects time and memory
}

Options is cli.Cli { trace as "TRACE", interval as "--every N" }

// Reads the whole trace, and returns the report.
fn analyze(take input: io.Reader, settings: Settings) -> Text {
  var analyzer = Analyzer(settings)
  input.each_line(line => {
    analyzer.read_line(line)
    if analyzer.is_collection_due() { analyzer.collect() }
  })

  analyzer.collect()
  analyzer.report.text()
}

fn run(options: Options) {
  input = io.reader_or_stdin(options.trace?.path())
  io.write_stdout(analyze(input, Settings { interval: options.interval }))
}

fn report_error(exit_code: u8, message: Str) -> u8 {
  io.report(exit_code, "merlin: {system.unquoted_line(message)}")
}

fn main() -> u8 {
  options = cli.read<Options>("merlin") catch e { return cli.report(e) }
  run(options) catch e {
    return match e {
      Rejection(rejection) => report_error(1, "line {rejection.line}: {rejection.reason}")
      io.Error(error) => report_error(2, "{error}")
    }
  }

  0
}
