// These tests run the real main on a simulated machine.
import sim
import server/scenarios { CommandResult, check_all_or_nothing, read_file, run_command, write_file }
import ./early_sync { Draft, syncing_after_each_write }
import ./model { random_trace }
import ./model_misuse { misused_trace }
import ./model_report { Output, expected_output, lines_for, rows_of }
import ./model_tuning { expected_tuning, lines_with_sites }
import ./runner { min_shared_interval }

const sample = """
  # A holder, and a cycle that it lets go of.
  alloc 1 16 r0
  alloc 2 1000 r1
  store 1 0 2
  alloc 3 24 r1
  store 2 0 3
  store 3 0 2
  root r1 null

  store 1 0 null  # cache.clear()
  alloc 4 8 r1
  alloc 5 8 r1
  """

const sample_annotated = """
  # A holder, and a cycle that it lets go of.
  alloc 1 16 r0
  alloc 2 1000 r1
  store 1 0 2
  alloc 3 24 r1
  store 2 0 3
  store 3 0 2
  root r1 null

  store 1 0 null  # cache.clear() # dead: 2 3
  alloc 4 8 r1
  alloc 5 8 r1 # dead: 4

  """

const sample_report = """
  10 events: 5 allocations, 4 stores, 1 root change

                    objects  bytes
  allocated               5  1,056
  died                    3  1,032
  alive at the end        2     24

  Lifetimes in events
  from  to  objects  bytes  so far
     1   1        1      8   33.3%  ###############
     2   3        0      0   33.3%
     4   7        2  1,024  100.0%  ##############################

  Lifetimes in bytes allocated
  from  to  objects  bytes  so far
     0   0        1     24   33.3%  ##############################
     1   1        0      0   33.3%
     2   3        0      0   33.3%
     4   7        0      0   33.3%
     8  15        1      8   66.6%  ##############################
    16  31        1  1,000  100.0%  ##############################

  Stores that killed the most bytes
  line  objects  bytes  event
    10        2  1,024  store 1 0 null # cache.clear()

  Root changes that killed the most bytes
  line  objects  bytes  event
    12        1      8  alloc 5 8 r1

  """

const samples = embed "command/samples/"

fn sample_file(name: Str) -> Text {
  (_, contents) = samples.first_where(file => file.0 == name) else panic("there's no such sample")
  contents.utf8_lossy()
}

// Checks that samples/NAME.trace gets samples/NAME.report, from a pipe and from a file.
fn expect_report(name: Str, options: Str) {
  input = sample_file("{name}.trace")
  expected = CommandResult { stdout: sample_file("{name}.report") }
  write_file("app.trace", input)
  expect run_command(options, input: input) == expected
  expect run_command("app.trace {options}") == expected
}

fn with_tool(scene: fn()) {
  scenarios.run(main, autostart: false, files: [("in", sample)], scene)
}

test "the trace comes from a file or standard input" with scenarios {
  with_tool(() => {
    expect run_command("in") == CommandResult { stdout: sample_report }
    expect run_command("", input: sample) == run_command("in")
    expect run_command("-", input: sample) == run_command("in")
  })
}

test "the output is the same however often it collects" with scenarios {
  with_tool(() => {
    for interval in 1..=13 {
      expect run_command("in --every {interval} -a out") == CommandResult { stdout: sample_report }
      expect read_file("out") == sample_annotated
    }

    expect run_command("in --every 0").exit_code == 2
  })
}

test "a list that's been moved among its siblings dies with its last link" with scenarios {
  input = """
    alloc 1 32 r0 # page
    alloc 2 32 r1 # list A
    store 2 0 1
    store 1 1 2
    store 1 2 2
    alloc 3 32 r1 # list B
    store 3 0 1
    store 3 3 2
    store 2 4 3
    store 1 2 3
    alloc 4 16 r1 # a row of A
    store 4 0 2
    store 2 1 4
    root r1 2 # move A after B
    store 1 1 3
    store 3 3 null
    store 2 4 null
    store 2 3 3
    store 3 4 2
    store 1 2 2
    root r1 null
    store 1 2 3 # drop A
    store 3 4 null
    """

  with_tool(() => {
    expect run_command("-a -", input: "{input}\n")
      == CommandResult { stdout: "{input} # dead: 2 4\n" }
  })
}

test "a dead object is rejected at the line that uses it" with scenarios {
  with_tool(() => {
    input = "{sample}\nstore 1 0 3\nnonsense\n"
    stderr = "merlin: line 13: object 3 died at line 10\n"
    for options in ["", "--every 1", "--every 5"] {
      expect run_command(options, input: input) == CommandResult { exit_code: 1, stderr }
    }
  })
}

// The message is the same from a file and from a pipe, and however often it collects.
fn expect_rejected(options: Str, input: Str, message: Str, stdout: Str = "") {
  write_file("app.trace", input)
  expected = CommandResult { exit_code: 1, stdout, stderr: "merlin: {message}\n" }
  for interval in ["", "--every 1", "--every 3"] {
    expect run_command("{options} {interval}", input: input) == expected
    expect run_command("app.trace {options} {interval}") == expected
  }
}

test "the message says where a store's target died" with scenarios {
  input = "alloc 1 16 r0\nalloc 2 16 r0\nstore 2 0 1\n"
  with_tool(() => expect_rejected("", input, "line 3: object 1 died at line 2"))
}

test "the message says where a ring died, counting blank lines and comments" with scenarios {
  input = """
    # A cache with a ring in it.
    alloc 1 16 r0
    alloc 2 32 r1
    alloc 3 32 r2
    store 1 0 2
    store 2 0 3
    store 3 0 2

    root r1 null
    root r2 null
    store 1 0 null # cache.clear()
    alloc 4 8 r1
    store 3 8 4

    """

  with_tool(() => expect_rejected("", input, "line 13: object 3 died at line 11"))
}

test "the message gives a number's latest death" with scenarios {
  input = """
    alloc 7 8 r0
    root r0 null
    alloc 7 24 r0
    alloc 8 8 r1
    root r0 8
    alloc 9 8 r2
    root r3 7

    """

  with_tool(() => expect_rejected("", input, "line 7: object 7 died at line 5"))
}

test "if neither of a store's objects is alive, the message is about the first" with scenarios {
  with_tool(() => {
    expect_rejected(
      "--sites --nursery 1K",
      "alloc 1 8 r0\nalloc 2 8 r1\nroot r0 null\nroot r1 null\nstore 1 0 2\n",
      "line 5: object 1 died at line 3",
    )

    expect_rejected(
      "",
      "alloc 1 8 r0\nroot r0 null\nstore 5 0 1\n",
      "line 3: object 5 is dead, or was never allocated",
    )
  })
}

test "an old annotation has no say in where an object died" with scenarios {
  start = "alloc 1 8 r0\nalloc 2 8 r1\nstore 1 0 2\n"
  with_tool(
    () => expect_rejected(
      "-a -",
      "{start}root r1 null # dead: 2\nroot r0 null\nroot r1 2\nalloc 3 8 r0\n",
      "line 6: object 2 died at line 5",
      stdout: "{start}root r1 null\nroot r0 null # dead: 1 2\n",
    )
  )
}

test "the largest number's death is found, in a trace with CR LF and no last LF" with scenarios {
  id = "18446744073709551615"
  start = "alloc {id} 8 r0\r\nalloc 0 8 r1\r\nstore 0 0 {id}\r\nroot r0 null\r\n"
  input = "{start}store 0 0 0\r\nstore 0 8 {id}"
  with_tool(() => expect_rejected("", input, "line 6: object {id} died at line 5"))
}

test "a line that can't be parsed is rejected" with scenarios {
  with_tool(() => {
    expect run_command("", input: "\nalloc 1 8\n")
      == CommandResult { exit_code: 1, stderr: "merlin: line 2: expected a root, such as r0\n" }
  })
}

const lone_cr = "a CR alone doesn't end a line, so this comment would hide what follows one"

test "a comment can't hide what follows a CR" with scenarios {
  with_tool(() => {
    expect_rejected("", "# run\ralloc 1 8 r0\ralloc 2 8 r0\r", "line 1: {lone_cr}")
    expect_rejected(
      "-a -",
      "alloc 1 8 r0\nalloc 2 8 r0\nalloc 3 8 r0 # A\ralloc 4 8 r0 # B\r",
      "line 3: {lone_cr}",
      stdout: "alloc 1 8 r0\nalloc 2 8 r0 # dead: 1\n",
    )

    expect_rejected(
      "--sites",
      "# run 7\r\nalloc 1 8 r0 # dead: 5\r \talloc 2 8 r0\r\nroot r0 null\r\n",
      "line 2: {lone_cr}",
    )
  })
}

test "a CR that hides nothing is kept" with scenarios {
  input = "# run\r \t\nalloc 1\r8 r0 # A\r\r\nalloc 2 8 r0 # B\r # dead: 7\n"
  stdout = "# run\r \t\nalloc 1\r8 r0 # A\r\nalloc 2 8 r0 # B\r # dead: 1\n"
  with_tool(() => {
    expect run_command("-a -", input: input) == CommandResult { stdout }
  })
}

test "a last line without LF is taken as whole" with scenarios {
  input = "alloc 1 8 r0\nalloc 12 8 r1\nroot r1 1"
  with_tool(() => {
    expect run_command("-a -", input: input) == CommandResult { stdout: "{input} # dead: 12\n" }
  })
}

test "a trace that can't be read" with scenarios {
  with_tool(() => {
    stderr = "merlin: \"missing.trace\": no such file or folder\n"
    expect run_command("missing.trace {each("", "--sites")}")
      == CommandResult { exit_code: 2, stderr }
  })
}

test "if neither file can be opened, the message is about the annotated one" with scenarios {
  with_tool(() => {
    expect run_command("missing.trace -a nowhere/out {each("", "--every 1")}")
      == CommandResult { exit_code: 2, stderr: "merlin: \"nowhere/out\": no such file or folder\n" }
  })
}

// Runs the command once for each of its file operations, and changes the trace just before that
// one.
fn results_if_changed(command: Str, before: Str, after: Str) -> List<CommandResult> {
  var results = List<CommandResult>()
  loop {
    write_file("in", before)
    (result, change) = sim.pause_at_file_operation(
      results.size + 1,
      1m,
      () => run_command(command),
      _ => write_file("in", after),
    )

    if change is none { return results }
    results.push(result)
  }
}

// The operations are to open it, get its size, read it and find its end.
test "a trace is read up to the size that it had when it was opened" with scenarios {
  with_tool(() => {
    command = each("in", "in --every 1")
    (short, long) = ("{sample}\n", "{sample}\nroot r0 null\n")
    (of_short, of_long) = (run_command("", input: short), run_command("", input: long))
    expect results_if_changed(command, short, long) == [of_long, of_long, of_short, of_short]

    shrank = CommandResult { exit_code: 2, stderr: "merlin: \"in\": it's busy\n" }
    expect results_if_changed(command, long, short) == [of_short, of_short, shrank, of_long]
  })
}

test "a file that says it's empty is read to its end, like a pipe" with scenarios {
  with_tool(() => {
    (of_nothing, of_sample) = (run_command("", input: ""), run_command("in"))
    expect results_if_changed("in", "", sample) == [of_sample, of_sample, of_sample, of_nothing]
  })
}

// The last operation is the read that looks for the death.
test "a trace that changes before it's read again is rejected with no death" with scenarios {
  before = "alloc 1 8 r0\nalloc 2 8 r0\n# filler\nroot r1 1\n"
  after = each(
    "alloc 1 8 r0\nalloc 2 8 r0\n# filler\nroot r1 2\n",    // It isn't rejected.
    "alloc 3 8 r0\nalloc 2 8 r0\n# filler\nroot r1 3\n",    // It uses another object.
    "alloc 1 8 r0\n#\n#\n#fil\nalloc 2 8 r0\nroot r1 1\n",  // It's rejected at another line.
    "alloc 1 8 r0\n",                                       // It can't be read in full.
  )

  with_tool(() => {
    stderr = "merlin: line 4: object 1 is dead, or was never allocated\n"
    expect results_if_changed(each("in", "in --every 1"), before, after).last()
      == CommandResult { exit_code: 1, stderr }
  })
}

// Once its size is known, it's read to its end twice, in two operations each time.
test "a trace that grows after it's opened still has its death found" with scenarios {
  before = "alloc 1 8 r0\nalloc 2 8 r0\nroot r1 1"
  with_tool(() => {
    results = results_if_changed("in", before, "{before}0\nalloc 3 8 r0\n")
    expect results[2..].map(result => result.stderr)
      == List.filled(4, "merlin: line 3: object 1 died at line 2\n")
  })
}

test "a trace that shrinks between two reads has no report, and isn't saved" with scenarios {
  with_tool(() => {
    start = "{sample}\n#{"x".repeat(300_000)}"  // This is more than one read.
    command = each("in -a out", "in -a out --every 1")
    var failures = 0
    for operation in 1..=30 {
      write_file("in", "{start}\nroot r0 null\n")
      write_file("out", "as it was")
      (result, change) = sim.pause_at_file_operation(
        operation,
        1m,
        () => run_command(command),
        _ => write_file("in", start),
      )

      if operation == 30 { expect change is none }
      if result.exit_code == 0 { continue }
      failures += 1
      expect result == CommandResult { exit_code: 2, stderr: "merlin: \"in\": it's busy\n" }
      expect read_file("out") == "as it was"
    }

    // Its size is known before the four operations that start the save, and its two reads.
    expect failures == 6
  })
}

test "the annotated trace can be printed, and read again" with scenarios {
  with_tool(() => {
    expect run_command("in -a -") == CommandResult { stdout: sample_annotated }
    expect run_command("-a -", input: sample_annotated) == run_command("in -a -")
    expect run_command("", input: sample_annotated) == run_command("in")
  })
}

test "an old annotation is dropped, though the line has been edited around it" with scenarios {
  with_tool(() => {
    (edited, kept) = each(
      (" # dead: 1 # why?", " # why?"),
      ("\t# dead: 1", "\t"),
      ("# dead: 1", ""),
      (" # dead: 1\t", ""),
      (" # dead: 1 # dead: 2", ""),
    )

    expect run_command("-a -", input: "alloc 1 8 r0{edited}\n").stdout == "alloc 1 8 r0{kept}\n"
  })
}

test "a rejected trace is printed up to that line, and isn't saved" with scenarios {
  with_tool(() => {
    input = "{sample}\nstore 1 0 3\nalloc 6 8 r0\n"
    for options in ["", "--every 1", "--every 5"] {
      printed = run_command("-a - {options}", input: input)
      expect printed.exit_code == 1 and printed.stdout == sample_annotated
      expect run_command("-a out {options}", input: input).exit_code == 1
      expect read_file("out") is none
    }
  })
}

test "--annotate can't name the trace" with scenarios {
  with_tool(() => {
    trace = each(sample, "# run 7\nalloc 1 8 r0\nalloc 2 8 r0\n")
    write_file("T", trace)
    expect run_command("T -a ./T")
      == CommandResult { exit_code: 2, stderr: "merlin: --annotate names the trace itself\n" }
    expect read_file("T") == trace
  })
}

test "--annotate saves over a file that isn't the trace" with scenarios {
  with_tool(() => {
    write_file("T", "# run 7\nalloc 9 8 r0\n")
    input = "alloc 1 8 r0\n"
    expect run_command("-a T", input: input)
      == CommandResult { stdout: run_command("", input: input).stdout }
    expect run_command("T -a -") == CommandResult { stdout: input }
  })
}

test "whatever fails, the annotated trace is saved whole or not at all" with scenarios {
  with_tool(() => check_all_or_nothing("in -a out --every 5"))
}

fn main_that_syncs_often() -> u8 {
  with Draft = syncing_after_each_write() { main() }
}

test "the same goes for a trace that the workers share, and sync as they go" with scenarios {
  long = "#{"x".repeat(600_000)}{"\n".repeat(600)}{sample}"  // A save buffers less than this.
  scenarios.run(main_that_syncs_often, autostart: false, files: [("in", long)], () => {
    check_all_or_nothing("in -a out --every {min_shared_interval}")
  })
}

test "--top keeps the lines that killed the most" with scenarios {
  with_tool(() => {
    input = "alloc 1 8 r0\nalloc 2 99 r0\nalloc 3 99 r0\nroot r0 null\n"
    expect run_command("--top 1", input: input).stdout.ends_with("""
      Stores that killed the most bytes: none

      Root changes that killed the most bytes
      line  objects  bytes  event
         3        1     99  alloc 3 99 r0

      """)
    expect run_command("in --top 0").exit_code == 2
  })
}

test "an empty trace has a report" with scenarios {
  with_tool(() => {
    result = run_command("", input: "")
    expect result.exit_code == 0 and result.stdout.starts_with("0 events: 0 allocations")
  })
}

// Each object holds the one before it, and every seventh starts a new chain.
fn long_trace() -> Text {
  var text = ""
  for n in 0..2000 {
    text.add("alloc {n % 50} {n} r{n % 2}\n")
    if n % 7 > 0 { text.add("store {n % 50} 8 {(n - 1) % 50}\n") }
  }

  text
}

test "the workers write what one core does, with many windows under way" with scenarios {
  with_tool(() => {
    for (ending, exit_code) in [
      ("", 0),
      ("root r0 7\n{long_trace()}", 1),
      ("oops\n{long_trace()}", 1),
    ] {
      write_file("long", "{long_trace()}{ending}")
      for options in ["", "-a -"] {
        alone = run_command("long {options} --every {min_shared_interval - 1}")
        expect alone.exit_code == exit_code
        expect run_command("long {options} --every {min_shared_interval}") == alone
      }
    }
  })
}

test "what the workers write agrees with the model" (seed: u64) with scenarios {
  lines = lines_for(random_trace(seed, 4 * min_shared_interval))
  with_tool(() => {
    write_file("random", lines.map(line => line.text).join("\n"))
    result = run_command("random -a out --every {min_shared_interval}")
    expect result.exit_code == 0
    expect Output { annotated: read_file("out") else "", report: rows_of(result.stdout) }
      == expected_output(lines, default_top)
  })
}

test "the death that the workers name agrees with the model" (seed: u64) with scenarios {
  misused = misused_trace(seed, 3 * min_shared_interval)
  input = misused.lines.join("\n")
  stderr = "merlin: {misused.message(is_remembered: true)}\n"
  with_tool(() => {
    write_file("random", input)
    for trace in ["random", "-"] {
      expect run_command("{trace} --every {min_shared_interval}", input: input)
        == CommandResult { exit_code: 1, stderr }
    }
  })
}

test "--nursery has a row for each size, in the order given" with scenarios {
  with_tool(() => expect_report("three_nurseries", "--nursery 100 --nursery 1K --nursery 40"))
}

test "a wrong size is a wrong option" with scenarios {
  with_tool(() => {
    for size in ["8589934592G", "0", "4k", "-1", ""] {
      result = run_command("in --nursery {size}")
      expect result.exit_code == 2 and result.stdout == "" and result.stderr.contains("--nursery")
    }
  })
}

test "--sites adds up the events by their comments" with scenarios {
  with_tool(() => expect_report("sites", "--sites"))
}

test "-a - prints only the annotated trace, whatever else is asked for" with scenarios {
  with_tool(() => {
    expect run_command("-a - --sites --nursery 8", input: "alloc 1 8 r0 # A\nalloc 2 8 r0 # B\n")
      == CommandResult { stdout: "alloc 1 8 r0 # A\nalloc 2 8 r0 # B # dead: 1\n" }
  })
}

test "a rejected trace has no nurseries or sites, whatever follows that line" with scenarios {
  with_tool(() => {
    input = "alloc 1 8 r0 # A\nalloc 2 8 r0 # B\nstore 2 0 1 # C\n{each("", long_trace())}"
    stderr = "merlin: line 3: object 1 died at line 2\n"
    for options in ["", "--every 2", "--every {min_shared_interval}"] {
      expect run_command("--sites --nursery 8 {options}", input: input)
        == CommandResult { exit_code: 1, stderr }
    }
  })
}

test "both options list the sites that were promoted from the first nursery" with scenarios {
  with_tool(
    () => expect_report("promoted_sites", "--sites --nursery 96 --nursery 64 --top 2 --every 3")
  )
}

test "an empty table of sites is one line" with scenarios {
  with_tool(() => expect_report("no_events", "--sites --nursery 4M"))
}

test "a mean life is exact, though the lifetimes add up to more than 64 bits" with scenarios {
  with_tool(() => expect_report("long_lives", "--nursery 2G --sites"))
}

test "the workers' nurseries and sites agree with the model" (seed: u64) with scenarios {
  lines = lines_with_sites(random_trace(seed, 3 * min_shared_interval), seed)
  with_tool(() => {
    write_file("random", lines.map(line => "{line.text}\n").join(""))
    usual = run_command("random").stdout
    result = run_command("random --sites --nursery 200 --nursery 1G --every {min_shared_interval}")
    expect result.exit_code == 0 and result.stdout.starts_with(usual)
    expect rows_of(result.stdout[usual.size..])
      == expected_tuning(lines, [200, 1 << 30], lists_sites: true, top: default_top)
  })
}

test "a byte order mark is dropped, and a comment that isn't an annotation is kept" with scenarios {
  input = "\u{feff}alloc 1 8 r0\r\n# dead: 1\r\nalloc 2 8 r0 # dead: code\r\n"
  stdout = "alloc 1 8 r0\n# dead: 1\nalloc 2 8 r0 # dead: code # dead: 1\n"
  with_tool(() => {
    expect run_command("-a -", input: input) == CommandResult { stdout }
  })
}

test "a dead object's number can be allocated again, and a live one's can't" with scenarios {
  start = "alloc 1 8 r0\nalloc 2 8 r1\nstore 1 0 2\nalloc 3 8 r1\n"
  with_tool(
    () => expect_rejected(
      "-a -",
      "{start}alloc 4 8 r1\nalloc 3 8 r2\nalloc 2 8 r1\n",
      "line 7: object 2 is allocated again while it's still alive",
      stdout: "{start}alloc 4 8 r1 # dead: 3\nalloc 3 8 r2\n",
    )
  )
}

test "the allocation that takes the bytes past 2^63 - 1 is rejected" with scenarios {
  with_tool(
    () => expect_rejected(
      "-a -",
      "alloc 1 9223372036854775807 r0\nalloc 2 0 r0\nalloc 3 1 r0\n",
      "line 3: the allocations add up to more than 9223372036854775807 bytes",
      stdout: "alloc 1 9223372036854775807 r0\nalloc 2 0 r0 # dead: 1\n",
    )
  )
}

test "a malformed line is rejected before a later misuse" with scenarios {
  input = "alloc 1 8 r0\n\nstore 1 next 1\nroot r1 9\n"
  with_tool(() => expect_rejected("", input, "line 3: expected a field's number"))
}

test "of two events that killed as many bytes, --top keeps the earlier" with scenarios {
  with_tool(() => expect_report("tied_killers", "--top 1"))
}

test "a size that's given twice has two rows, and (none) is the site of no comment" with scenarios {
  with_tool(() => expect_report("repeated_nursery", "--nursery 10 --nursery 10 --sites"))
}
