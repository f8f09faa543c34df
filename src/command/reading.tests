// Where the trace comes from, and what happens if it can't be opened or changes during the run.
// test/resizing.py tries a file on standard input.
import sim
import server/scenarios { CommandResult, read_file, run_command, write_file }
import ./helpers { sample, sample_report, with_tool }

// Runs the command once for each of its file operations, and changes the trace just before that
// one.
fn results_if_changed(command: Str, before: Str, after: Str) -> List<CommandResult> {
  var results = List<CommandResult>()
  loop {
    write_file("in", before)
    (result, change) = sim.pause_at_file_operation(
      results.size + 1,
      1m,
      () => run_command(command),
      _ => write_file("in", after),
    )

    if change is none { return results }
    results.push(result)
  }
}

test "the trace comes from a file or standard input" with scenarios {
  with_tool(() => {
    expect run_command("in") == CommandResult { stdout: sample_report }
    expect run_command("", input: sample) == run_command("in")
    expect run_command("-", input: sample) == run_command("in")
  })
}

test "a trace that can't be read" with scenarios {
  with_tool(() => {
    stderr = "merlin: \"missing.trace\": no such file or folder\n"
    expect run_command("missing.trace {each("", "--sites")}")
      == CommandResult { exit_code: 2, stderr }
  })
}

test "if neither file can be opened, the message is about the annotated one" with scenarios {
  with_tool(() => {
    expect run_command("missing.trace -a nowhere/out {each("", "--every 1")}")
      == CommandResult { exit_code: 2, stderr: "merlin: \"nowhere/out\": no such file or folder\n" }
  })
}

// The operations are to open it, get its size, read it and find its end.
test "a trace is read up to the size that it had when it was opened" with scenarios {
  with_tool(() => {
    command = each("in", "in --every 1")
    (short, long) = ("{sample}\n", "{sample}\nroot r0 null\n")
    (of_short, of_long) = (run_command("", input: short), run_command("", input: long))
    expect results_if_changed(command, short, long) == [of_long, of_long, of_short, of_short]

    shrank = CommandResult { exit_code: 2, stderr: "merlin: \"in\": it's busy\n" }
    expect results_if_changed(command, long, short) == [of_short, of_short, shrank, of_long]
  })
}

test "a file that says it's empty is read to its end, like a pipe" with scenarios {
  with_tool(() => {
    (of_nothing, of_sample) = (run_command("", input: ""), run_command("in"))
    expect results_if_changed("in", "", sample) == [of_sample, of_sample, of_sample, of_nothing]
  })
}

// The last operation is the read that looks for the death.
test "a trace that changes before it's read again is rejected with no death" with scenarios {
  before = "alloc 1 8 r0\nalloc 2 8 r0\n# filler\nroot r1 1\n"
  after = each(
    "alloc 1 8 r0\nalloc 2 8 r0\n# filler\nroot r1 2\n",    // It isn't rejected.
    "alloc 3 8 r0\nalloc 2 8 r0\n# filler\nroot r1 3\n",    // It uses another object.
    "alloc 1 8 r0\n#\n#\n#fil\nalloc 2 8 r0\nroot r1 1\n",  // It's rejected at another line.
    "alloc 1 8 r0\n",                                       // It can't be read in full.
  )

  with_tool(() => {
    stderr = "merlin: line 4: object 1 is dead, or was never allocated\n"
    expect results_if_changed(each("in", "in --every 1"), before, after).last()
      == CommandResult { exit_code: 1, stderr }
  })
}

// Once its size is known, it's read to its end twice, in two operations each time.
test "a trace that grows after it's opened still has its death found" with scenarios {
  before = "alloc 1 8 r0\nalloc 2 8 r0\nroot r1 1"
  with_tool(() => {
    results = results_if_changed("in", before, "{before}0\nalloc 3 8 r0\n")
    expect results[2..].map(result => result.stderr)
      == List.filled(4, "merlin: line 3: object 1 died at line 2\n")
  })
}

test "a trace that shrinks between two reads has no report, and isn't saved" with scenarios {
  with_tool(() => {
    start = "{sample}\n#{"x".repeat(300_000)}"  // This is more than one read.
    command = each("in -a out", "in -a out --every 1")
    var failures = 0
    for operation in 1..=30 {
      write_file("in", "{start}\nroot r0 null\n")
      write_file("out", "as it was")
      (result, change) = sim.pause_at_file_operation(
        operation,
        1m,
        () => run_command(command),
        _ => write_file("in", start),
      )

      if operation == 30 { expect change is none }
      if result.exit_code == 0 { continue }
      failures += 1
      expect result == CommandResult { exit_code: 2, stderr: "merlin: \"in\": it's busy\n" }
      expect read_file("out") == "as it was"
    }

    // Its size is known before the four operations that start the save, and its two reads.
    expect failures == 6
  })
}
