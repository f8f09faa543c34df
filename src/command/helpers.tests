// What the tests in this folder share. They run the real main on a simulated machine, and each file
// has one subject.
import server/scenarios { CommandResult, run_command, write_file }
import ../main

// Starts a simulated machine, on which the file `in` has the sample.
pub fn with_tool(scene: fn()) {
  scenarios.run(main.main, autostart: false, files: [("in", sample)], scene)
}

// The message is the same from a file and from a pipe, and however often it collects.
pub fn expect_rejected(options: Str, input: Str, message: Str, stdout: Str = "") {
  write_file("app.trace", input)
  expected = CommandResult { exit_code: 1, stdout, stderr: "merlin: {message}\n" }
  for interval in ["", "--every 1", "--every 3"] {
    expect run_command("{options} {interval}", input: input) == expected
    expect run_command("app.trace {options} {interval}") == expected
  }
}

const samples = embed "samples/"

fn sample_file(name: Str) -> Text {
  (_, contents) = samples.first_where(file => file.0 == name) else panic("there's no such sample")
  contents.utf8_lossy()
}

// Checks that samples/NAME.trace gets samples/NAME.report, from a pipe and from a file.
pub fn expect_report(name: Str, options: Str) {
  input = sample_file("{name}.trace")
  expected = CommandResult { stdout: sample_file("{name}.report") }
  write_file("app.trace", input)
  expect run_command(options, input: input) == expected
  expect run_command("app.trace {options}") == expected
}

// Each object holds the one before it, and every seventh starts a new chain.
pub fn long_trace() -> Text {
  var text = ""
  for n in 0..2000 {
    text.add("alloc {n % 50} {n} r{n % 2}\n")
    if n % 7 > 0 { text.add("store {n % 50} 8 {(n - 1) % 50}\n") }
  }

  text
}

pub const sample = """
  # A holder, and a cycle that it lets go of.
  alloc 1 16 r0
  alloc 2 1000 r1
  store 1 0 2
  alloc 3 24 r1
  store 2 0 3
  store 3 0 2
  root r1 null

  store 1 0 null  # cache.clear()
  alloc 4 8 r1
  alloc 5 8 r1
  """

pub const sample_annotated = """
  # A holder, and a cycle that it lets go of.
  alloc 1 16 r0
  alloc 2 1000 r1
  store 1 0 2
  alloc 3 24 r1
  store 2 0 3
  store 3 0 2
  root r1 null

  store 1 0 null  # cache.clear() # dead: 2 3
  alloc 4 8 r1
  alloc 5 8 r1 # dead: 4

  """

pub const sample_report = """
  10 events: 5 allocations, 4 stores, 1 root change

                    objects  bytes
  allocated               5  1,056
  died                    3  1,032
  alive at the end        2     24

  Lifetimes in events
  from  to  objects  bytes  so far
     1   1        1      8   33.3%  ###############
     2   3        0      0   33.3%
     4   7        2  1,024  100.0%  ##############################

  Lifetimes in bytes allocated
  from  to  objects  bytes  so far
     0   0        1     24   33.3%  ##############################
     1   1        0      0   33.3%
     2   3        0      0   33.3%
     4   7        0      0   33.3%
     8  15        1      8   66.6%  ##############################
    16  31        1  1,000  100.0%  ##############################

  Stores that killed the most bytes
  line  objects  bytes  event
    10        2  1,024  store 1 0 null # cache.clear()

  Root changes that killed the most bytes
  line  objects  bytes  event
    12        1      8  alloc 5 8 r1

  """
