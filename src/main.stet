// The command line, and all of the program's input and output.
import cli
import io
import system
import ./trace

// Finds the event at which each object in a heap trace became unreachable.
data Options {
  trace: cli.FileOrDash?,  // the trace to read, instead of standard input
}

Options is cli.Cli { trace as "TRACE" }

fn report_error(exit_code: u8, message: Str) -> u8 {
  io.report(exit_code, "merlin: {system.unquoted_line(message)}")
}

fn main() -> u8 {
  options = cli.read<Options>("merlin") catch e { return cli.report(e) }
  var lines = 0, events = 0
  io.reader_or_stdin(options.trace?.path()).each_line(line => {
    lines += 1
    if trace.parse(line) is not none { events += 1 }
  }) catch e {
    return match e {
      trace.SyntaxError(mistake) => report_error(1, "line {lines}: {mistake.message}")
      io.Error(error) => report_error(2, "{error}")
    }
  }

  Console.print(events.with_noun("event", "events"))
  0
}
