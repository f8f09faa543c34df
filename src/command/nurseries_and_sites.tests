// The tables that --nursery and --sites add to the report.
import server/scenarios { CommandResult, run_command }
import ../runner { min_shared_interval }
import ./helpers { expect_report, long_trace, with_tool }

test "--nursery has a row for each size, in the order given" with scenarios {
  with_tool(() => expect_report("three_nurseries", "--nursery 100 --nursery 1K --nursery 40"))
}

test "a size that's given twice has two rows, and (none) is the site of no comment" with scenarios {
  with_tool(() => expect_report("repeated_nursery", "--nursery 10 --nursery 10 --sites"))
}

test "a wrong size is a wrong option" with scenarios {
  with_tool(() => {
    for size in ["8589934592G", "0", "4k", "-1", ""] {
      result = run_command("in --nursery {size}")
      expect result.exit_code == 2 and result.stdout == "" and result.stderr.contains("--nursery")
    }
  })
}

test "--sites adds up the events by their comments" with scenarios {
  with_tool(() => expect_report("sites", "--sites"))
}

test "both options list the sites that were promoted from the first nursery" with scenarios {
  with_tool(
    () => expect_report("promoted_sites", "--sites --nursery 96 --nursery 64 --top 2 --every 3")
  )
}

test "an empty table of sites is one line" with scenarios {
  with_tool(() => expect_report("no_events", "--sites --nursery 4M"))
}

test "a mean life is exact, though the lifetimes add up to more than 64 bits" with scenarios {
  with_tool(() => expect_report("long_lives", "--nursery 2G --sites"))
}

test "a rejected trace has no nurseries or sites, whatever follows that line" with scenarios {
  with_tool(() => {
    input = "alloc 1 8 r0 # A\nalloc 2 8 r0 # B\nstore 2 0 1 # C\n{each("", long_trace())}"
    stderr = "merlin: line 3: object 1 died at line 2\n"
    for options in ["", "--every 2", "--every {min_shared_interval}"] {
      expect run_command("--sites --nursery 8 {options}", input: input)
        == CommandResult { exit_code: 1, stderr }
    }
  })
}
