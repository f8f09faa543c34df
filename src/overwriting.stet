// Tells whether saving a file would overwrite the trace.
import io
import system { Stdin }

// With no path, the trace is standard input, which may have been redirected from a file.
pub fn is_trace(file: Path, trace: Path?) -> Bool {
  if trace is some(path) { return io.is_same_file(path, file) }
  io.stat(file) is some(stat)
    and stat.kind is :file | :block_device
    and stat_of_stdin() is some(input)
    and stat.is_same_file(input)
}

// Stdin calls a file a stream once it's been partly read, or if it's open for writing too. That's
// all that src/source.stet needs to know, since such a file can't be read again. But it can still
// be overwritten, so here we go on to ask /dev/stdin which file it is.
fn stat_of_stdin() -> io.Stat? {
  if Stdin.stat_file() is :ok(input) { input } else { io.stat("/dev/stdin") }
}
