// Where the trace's bytes come from, and whether they can be read a second time.
import io

// A named file is read straight into a window, up to the size that it had when it was opened.
data SizedFile { file: io.File, size: Size, at: Size = 0 }

type Input =
  | named_file(SizedFile)
  | stdin_file(io.Reader)
  | stream(io.Reader)
  | unopenable(io.Error)

pub type Source { input: Input }

// With no path, the trace is standard input. A failure to open it waits for the first read, so that
// it's reported like any other failure to read, and after a failure to start the annotated file.
pub fn Source.open(path: Path?) -> Source {
  Source { input: open_input(path) catch e { :unopenable(e) } }
}

// This alone decides which traces can be read again: the regular files whose size is known. A size
// of 0 doesn't count, since the kernel's files give that whatever they hold.
fn open_input(path: Path?) -> Input {
  if path is some(named) {
    file = io.open(named)
    stat = file.stat()
    if stat.kind is :file and stat.size > 0 {
      :named_file(SizedFile { file, size: stat.size })
    } else {
      :stream(file.into_reader())
    }
  } else {
    // Standard input only has a size if it's a regular file, at its start and not open for writing.
    reader = io.stdin()
    if reader.size() is some(size) and size > 0 { :stdin_file(reader) } else { :stream(reader) }
  }
}

pub fn Source.can_rewind(self) -> Bool { @input is :named_file(_) | :stdin_file(_) }

// Goes back to the start of the trace.
pub fn Source.rewind(edit self) {
  require @can_rewind()

  match edit @input {
    :named_file(sized) => sized.at = 0
    :stdin_file(reader) => _ = reader.seek(0)  // That's false only for an offset past the end.
    :stream(_) | :unopenable(_) => panic("it can be rewound")
  }
}

// Fills the start of the buffer and returns how much, which is 0 at the end of the trace.
pub fn Source.read(edit self, edit into: [u8]) -> Int {
  match edit @input {
    :named_file(sized) => {
      count = min(sized.size - sized.at, into.size)
      if sized.file.read_at(sized.at, edit into[..count]) < count { fail sized.file.error(:busy) }
      sized.at += count
      count
    }
    :stdin_file(reader) | :stream(reader) => {
      count = min(reader.fill(1), into.size)
      into[..count].copy_from(reader.buffered()[..count])
      reader.skip(count)
      count
    }
    :unopenable(error) => fail error
  }
}
