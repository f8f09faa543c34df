// These tests run the real main on a simulated machine.
import server/scenarios { CommandResult, run_command }

const sample = "# one object\nalloc 1 8 r0\nroot r0 null\n"

fn with_tool(scene: fn()) {
  scenarios.run(main, autostart: false, files: [("in", sample)], scene)
}

test "the trace comes from a file or standard input" with scenarios {
  with_tool(() => {
    expect run_command("in") == CommandResult { stdout: "2 events\n" }
    expect run_command("", input: sample) == run_command("in")
    expect run_command("-", input: sample) == run_command("in")
  })
}

test "a line that can't be parsed is rejected" with scenarios {
  with_tool(() => {
    expect run_command("", input: "\nalloc 1 8\n")
      == CommandResult { exit_code: 1, stderr: "merlin: line 2: expected a root, such as r0\n" }
  })
}

test "a trace that can't be read" with scenarios {
  with_tool(() => {
    expect run_command("x")
      == CommandResult { exit_code: 2, stderr: "merlin: \"x\": no such file or folder\n" }
  })
}
