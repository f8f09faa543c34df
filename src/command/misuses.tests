// Events that are rejected, and the death that the message names. test/old_deaths.py tries deaths
// that many others have followed.
import server/scenarios { CommandResult, run_command }
import ./helpers { expect_rejected, sample, with_tool }

test "a dead object is rejected at the line that uses it" with scenarios {
  with_tool(() => {
    input = "{sample}\nstore 1 0 3\nnonsense\n"
    stderr = "merlin: line 13: object 3 died at line 10\n"
    for options in ["", "--every 1", "--every 5"] {
      expect run_command(options, input: input) == CommandResult { exit_code: 1, stderr }
    }
  })
}

test "the message says where a store's target died" with scenarios {
  input = "alloc 1 16 r0\nalloc 2 16 r0\nstore 2 0 1\n"
  with_tool(() => expect_rejected("", input, "line 3: object 1 died at line 2"))
}

test "the message says where a ring died, counting blank lines and comments" with scenarios {
  input = """
    # A cache with a ring in it.
    alloc 1 16 r0
    alloc 2 32 r1
    alloc 3 32 r2
    store 1 0 2
    store 2 0 3
    store 3 0 2

    root r1 null
    root r2 null
    store 1 0 null # cache.clear()
    alloc 4 8 r1
    store 3 8 4

    """

  with_tool(() => expect_rejected("", input, "line 13: object 3 died at line 11"))
}

test "the message gives a number's latest death" with scenarios {
  input = """
    alloc 7 8 r0
    root r0 null
    alloc 7 24 r0
    alloc 8 8 r1
    root r0 8
    alloc 9 8 r2
    root r3 7

    """

  with_tool(() => expect_rejected("", input, "line 7: object 7 died at line 5"))
}

test "if neither of a store's objects is alive, the message is about the first" with scenarios {
  with_tool(() => {
    expect_rejected(
      "--sites --nursery 1K",
      "alloc 1 8 r0\nalloc 2 8 r1\nroot r0 null\nroot r1 null\nstore 1 0 2\n",
      "line 5: object 1 died at line 3",
    )

    expect_rejected(
      "",
      "alloc 1 8 r0\nroot r0 null\nstore 5 0 1\n",
      "line 3: object 5 is dead, or was never allocated",
    )
  })
}

test "an old annotation has no say in where an object died" with scenarios {
  start = "alloc 1 8 r0\nalloc 2 8 r1\nstore 1 0 2\n"
  with_tool(
    () => expect_rejected(
      "-a -",
      "{start}root r1 null # dead: 2\nroot r0 null\nroot r1 2\nalloc 3 8 r0\n",
      "line 6: object 2 died at line 5",
      stdout: "{start}root r1 null\nroot r0 null # dead: 1 2\n",
    )
  )
}

test "the largest number's death is found, in a trace with CR LF and no last LF" with scenarios {
  id = "18446744073709551615"
  start = "alloc {id} 8 r0\r\nalloc 0 8 r1\r\nstore 0 0 {id}\r\nroot r0 null\r\n"
  input = "{start}store 0 0 0\r\nstore 0 8 {id}"
  with_tool(() => expect_rejected("", input, "line 6: object {id} died at line 5"))
}

test "a dead object's number can be allocated again, and a live one's can't" with scenarios {
  start = "alloc 1 8 r0\nalloc 2 8 r1\nstore 1 0 2\nalloc 3 8 r1\n"
  with_tool(
    () => expect_rejected(
      "-a -",
      "{start}alloc 4 8 r1\nalloc 3 8 r2\nalloc 2 8 r1\n",
      "line 7: object 2 is allocated again while it's still alive",
      stdout: "{start}alloc 4 8 r1 # dead: 3\nalloc 3 8 r2\n",
    )
  )
}

test "the allocation that takes the bytes past 2^63 - 1 is rejected" with scenarios {
  with_tool(
    () => expect_rejected(
      "-a -",
      "alloc 1 9223372036854775807 r0\nalloc 2 0 r0\nalloc 3 1 r0\n",
      "line 3: the allocations add up to more than 9223372036854775807 bytes",
      stdout: "alloc 1 9223372036854775807 r0\nalloc 2 0 r0 # dead: 1\n",
    )
  )
}
