// Traces that are long enough for the workers to share.
import server/scenarios { CommandResult, read_file, run_command, write_file }
import ../analyzer { default_top }
import ../model { random_trace }
import ../model_misuse { misused_trace }
import ../model_report { Output, expected_output, lines_for, rows_of }
import ../model_tuning { expected_tuning, lines_with_sites }
import ../runner { min_shared_interval }
import ./helpers { long_trace, with_tool }

test "the workers write what one core does, with many windows under way" with scenarios {
  with_tool(() => {
    for (ending, exit_code) in [
      ("", 0),
      ("root r0 7\n{long_trace()}", 1),
      ("oops\n{long_trace()}", 1),
    ] {
      write_file("long", "{long_trace()}{ending}")
      for options in ["", "-a -"] {
        alone = run_command("long {options} --every {min_shared_interval - 1}")
        expect alone.exit_code == exit_code
        expect run_command("long {options} --every {min_shared_interval}") == alone
      }
    }
  })
}

test "what the workers write agrees with the model" (seed: u64) with scenarios {
  lines = lines_for(random_trace(seed, 4 * min_shared_interval))
  with_tool(() => {
    write_file("random", lines.map(line => line.text).join("\n"))
    result = run_command("random -a out --every {min_shared_interval}")
    expect result.exit_code == 0
    expect Output { annotated: read_file("out") else "", report: rows_of(result.stdout) }
      == expected_output(lines, default_top)
  })
}

test "the death that the workers name agrees with the model" (seed: u64) with scenarios {
  misused = misused_trace(seed, 3 * min_shared_interval)
  input = misused.lines.join("\n")
  stderr = "merlin: {misused.message(is_remembered: true)}\n"
  with_tool(() => {
    write_file("random", input)
    for trace in ["random", "-"] {
      expect run_command("{trace} --every {min_shared_interval}", input: input)
        == CommandResult { exit_code: 1, stderr }
    }
  })
}

test "the workers' nurseries and sites agree with the model" (seed: u64) with scenarios {
  lines = lines_with_sites(random_trace(seed, 3 * min_shared_interval), seed)
  with_tool(() => {
    write_file("random", lines.map(line => "{line.text}\n").join(""))
    usual = run_command("random").stdout
    result = run_command("random --sites --nursery 200 --nursery 1G --every {min_shared_interval}")
    expect result.exit_code == 0 and result.stdout.starts_with(usual)
    expect rows_of(result.stdout[usual.size..])
      == expected_tuning(lines, [200, 1 << 30], lists_sites: true, top: default_top)
  })
}
