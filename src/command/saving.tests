// Saving the annotated trace. test/overwriting.py tries the other names and ways to open a trace.
import server/scenarios { CommandResult, check_all_or_nothing, read_file, run_command, write_file }
import ../early_sync { Draft, syncing_after_each_write }
import ../main
import ../runner { min_shared_interval }
import ./helpers { sample, with_tool }

fn main_that_syncs_often() -> u8 {
  with Draft = syncing_after_each_write() { main.main() }
}

test "--annotate can't name the trace" with scenarios {
  with_tool(() => {
    trace = each(sample, "# run 7\nalloc 1 8 r0\nalloc 2 8 r0\n")
    write_file("T", trace)
    expect run_command("T -a ./T")
      == CommandResult { exit_code: 2, stderr: "merlin: --annotate names the trace itself\n" }
    expect read_file("T") == trace
  })
}

test "--annotate saves over a file that isn't the trace" with scenarios {
  with_tool(() => {
    write_file("T", "# run 7\nalloc 9 8 r0\n")
    input = "alloc 1 8 r0\n"
    expect run_command("-a T", input: input)
      == CommandResult { stdout: run_command("", input: input).stdout }
    expect run_command("T -a -") == CommandResult { stdout: input }
  })
}

test "whatever fails, the annotated trace is saved whole or not at all" with scenarios {
  with_tool(() => check_all_or_nothing("in -a out --every 5"))
}

test "whatever fails, a trace that the workers sync as they go is saved whole or not at all"
    with scenarios {
  long = "#{"x".repeat(600_000)}{"\n".repeat(600)}{sample}"  // A save buffers less than this.
  scenarios.run(main_that_syncs_often, autostart: false, files: [("in", long)], () => {
    check_all_or_nothing("in -a out --every {min_shared_interval}")
  })
}
