// Line ends, the byte order mark, and lines that are malformed.
import server/scenarios { CommandResult, run_command }
import ./helpers { expect_rejected, with_tool }

const lone_cr = "a CR alone doesn't end a line, so this comment would hide what follows one"

test "a line that can't be parsed is rejected" with scenarios {
  with_tool(() => {
    expect run_command("", input: "\nalloc 1 8\n")
      == CommandResult { exit_code: 1, stderr: "merlin: line 2: expected a root, such as r0\n" }
  })
}

test "a malformed line is rejected before a later misuse" with scenarios {
  input = "alloc 1 8 r0\n\nstore 1 next 1\nroot r1 9\n"
  with_tool(() => expect_rejected("", input, "line 3: expected a field's number"))
}

test "a comment can't hide what follows a CR" with scenarios {
  with_tool(() => {
    expect_rejected("", "# run\ralloc 1 8 r0\ralloc 2 8 r0\r", "line 1: {lone_cr}")
    expect_rejected(
      "-a -",
      "alloc 1 8 r0\nalloc 2 8 r0\nalloc 3 8 r0 # A\ralloc 4 8 r0 # B\r",
      "line 3: {lone_cr}",
      stdout: "alloc 1 8 r0\nalloc 2 8 r0 # dead: 1\n",
    )

    expect_rejected(
      "--sites",
      "# run 7\r\nalloc 1 8 r0 # dead: 5\r \talloc 2 8 r0\r\nroot r0 null\r\n",
      "line 2: {lone_cr}",
    )
  })
}

test "a CR that hides nothing is kept" with scenarios {
  input = "# run\r \t\nalloc 1\r8 r0 # A\r\r\nalloc 2 8 r0 # B\r # dead: 7\n"
  stdout = "# run\r \t\nalloc 1\r8 r0 # A\r\nalloc 2 8 r0 # B\r # dead: 1\n"
  with_tool(() => {
    expect run_command("-a -", input: input) == CommandResult { stdout }
  })
}

test "a last line without LF is taken as whole" with scenarios {
  input = "alloc 1 8 r0\nalloc 12 8 r1\nroot r1 1"
  with_tool(() => {
    expect run_command("-a -", input: input) == CommandResult { stdout: "{input} # dead: 12\n" }
  })
}

test "a byte order mark is dropped, and a comment that isn't an annotation is kept" with scenarios {
  input = "\u{feff}alloc 1 8 r0\r\n# dead: 1\r\nalloc 2 8 r0 # dead: code\r\n"
  stdout = "alloc 1 8 r0\n# dead: 1\nalloc 2 8 r0 # dead: code # dead: 1\n"
  with_tool(() => {
    expect run_command("-a -", input: input) == CommandResult { stdout }
  })
}
