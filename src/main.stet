// The command line: its options, its messages and its exit codes.
import cli
import io
import system
import ./analyzer { Interval, Settings, default_top }
import ./batch { Rejection }
import ./death_log { DeathLog }
import ./nursery { NurserySize }
import ./overwriting
import ./ranking { Limit }
import ./runner
import ./source { Source }

// For a trace that can't be read again. This many take 4 MB.
const remembered_deaths = 250_000

// Finds the event at which each object in a heap trace became unreachable.
//
// --nursery adds a table of the bytes that would die young in a nursery of SIZE bytes, and those
// that would be promoted. It's collected whenever an object doesn't fit, and one that's larger than
// SIZE bypasses it. A real nursery may promote more, since dead old objects can hold young ones.
//
// --sites adds tables of the sites that allocated the most bytes, and that killed the most. An
// event's site is the text after its first #. With --nursery too, a third table has the sites that
// had the most bytes promoted, for the first SIZE.
data Options {
  trace: cli.FileOrDash?,        // the trace to read, instead of standard input
  annotated: cli.FileOrDash?,    // save the trace with its deaths, or with -, print only that
  top: Limit = default_top,      // list this many stores, root changes and sites
  interval: Interval?,           // collect after every N lines, which only affects time and memory
  nurseries: List<NurserySize>,  // try a nursery of this size, such as 4096, 512K, 4M or 1G
  sites: Bool,                   // add up the bytes by site
}

Options is cli.Cli {
  trace as "TRACE",
  annotated as "-a --annotate FILE",
  top as "--top N",
  interval as "--every N",
  nurseries as "--nursery SIZE"
}

data OverwritesTrace {}

fn run(options: Options) {
  if options.annotated?.path() is some(file) and overwriting.is_trace(file, options.trace?.path()) {
    fail OverwritesTrace {}
  }

  source = Source.open(options.trace?.path())

  // A file's deaths aren't logged until one is needed, so that a sound trace pays nothing for them.
  settings = Settings {
    interval: options.interval,
    annotates: options.annotated is not none,
    top: options.top,
    nurseries: options.nurseries.map(size => size.bytes),
    lists_sites: options.sites,
    death_log: if source.can_rewind() { none } else { DeathLog(remembered_deaths) },
  }

  runner.run(settings, options.annotated, source)
}

fn report_error(exit_code: u8, message: Str) -> u8 {
  io.report(exit_code, "merlin: {system.unquoted_line(message)}")
}

fn main() -> u8 {
  options = cli.read<Options>("merlin") catch e { return cli.report(e) }
  run(options) catch e {
    return match e {
      Rejection(rejection) => report_error(1, rejection.message())
      OverwritesTrace(_) => report_error(2, "--annotate names the trace itself")
      io.Error(error) => report_error(2, "{error}")
    }
  }

  0
}
