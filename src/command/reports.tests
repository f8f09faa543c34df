// The report's totals, histograms and rankings.
import server/scenarios { CommandResult, read_file, run_command }
import ./helpers { expect_report, sample_annotated, sample_report, with_tool }

test "the output is the same however often it collects" with scenarios {
  with_tool(() => {
    for interval in 1..=13 {
      expect run_command("in --every {interval} -a out") == CommandResult { stdout: sample_report }
      expect read_file("out") == sample_annotated
    }

    expect run_command("in --every 0").exit_code == 2
  })
}

test "an empty trace has a report" with scenarios {
  with_tool(() => {
    result = run_command("", input: "")
    expect result.exit_code == 0 and result.stdout.starts_with("0 events: 0 allocations")
  })
}

test "--top keeps the lines that killed the most" with scenarios {
  with_tool(() => {
    input = "alloc 1 8 r0\nalloc 2 99 r0\nalloc 3 99 r0\nroot r0 null\n"
    expect run_command("--top 1", input: input).stdout.ends_with("""
      Stores that killed the most bytes: none

      Root changes that killed the most bytes
      line  objects  bytes  event
         3        1     99  alloc 3 99 r0

      """)
    expect run_command("in --top 0").exit_code == 2
  })
}

test "of two events that killed as many bytes, --top keeps the earlier" with scenarios {
  with_tool(() => expect_report("tied_killers", "--top 1"))
}
