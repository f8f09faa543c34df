// What the annotated trace says. Saving it is in saving.tests.
import server/scenarios { CommandResult, read_file, run_command }
import ./helpers { sample, sample_annotated, with_tool }

test "the annotated trace can be printed, and read again" with scenarios {
  with_tool(() => {
    expect run_command("in -a -") == CommandResult { stdout: sample_annotated }
    expect run_command("-a -", input: sample_annotated) == run_command("in -a -")
    expect run_command("", input: sample_annotated) == run_command("in")
  })
}

test "a list that's been moved among its siblings dies with its last link" with scenarios {
  input = """
    alloc 1 32 r0 # page
    alloc 2 32 r1 # list A
    store 2 0 1
    store 1 1 2
    store 1 2 2
    alloc 3 32 r1 # list B
    store 3 0 1
    store 3 3 2
    store 2 4 3
    store 1 2 3
    alloc 4 16 r1 # a row of A
    store 4 0 2
    store 2 1 4
    root r1 2 # move A after B
    store 1 1 3
    store 3 3 null
    store 2 4 null
    store 2 3 3
    store 3 4 2
    store 1 2 2
    root r1 null
    store 1 2 3 # drop A
    store 3 4 null
    """

  with_tool(() => {
    expect run_command("-a -", input: "{input}\n")
      == CommandResult { stdout: "{input} # dead: 2 4\n" }
  })
}

test "an old annotation is dropped, though the line has been edited around it" with scenarios {
  with_tool(() => {
    (edited, kept) = each(
      (" # dead: 1 # why?", " # why?"),
      ("\t# dead: 1", "\t"),
      ("# dead: 1", ""),
      (" # dead: 1\t", ""),
      (" # dead: 1 # dead: 2", ""),
    )

    expect run_command("-a -", input: "alloc 1 8 r0{edited}\n").stdout == "alloc 1 8 r0{kept}\n"
  })
}

test "-a - prints only the annotated trace, whatever else is asked for" with scenarios {
  with_tool(() => {
    expect run_command("-a - --sites --nursery 8", input: "alloc 1 8 r0 # A\nalloc 2 8 r0 # B\n")
      == CommandResult { stdout: "alloc 1 8 r0 # A\nalloc 2 8 r0 # B # dead: 1\n" }
  })
}

test "a rejected trace is printed up to that line, and isn't saved" with scenarios {
  with_tool(() => {
    input = "{sample}\nstore 1 0 3\nalloc 6 8 r0\n"
    for options in ["", "--every 1", "--every 5"] {
      printed = run_command("-a - {options}", input: input)
      expect printed.exit_code == 1 and printed.stdout == sample_annotated
      expect run_command("-a out {options}", input: input).exit_code == 1
      expect read_file("out") is none
    }
  })
}
