#!/usr/bin/env python3
"""Checks that --annotate refuses every name for the trace, and no other file."""
import itertools
import os
import subprocess

from harness import HEADER, MODES, opened, output, read, run, write

EVENTS = "alloc 1 8 r0\nalloc 2 8 r0\n"
TRACE = HEADER + EVENTS
REFUSED = (2, "", "merlin: --annotate names the trace itself\n")
NAMES = ["trace", "./trace", os.path.abspath("trace"), "hard", "soft", "here/trace", "/dev/stdin"]


def make_names():
    write("trace", "")
    os.link("trace", "hard")
    os.symlink("trace", "soft")
    os.symlink(".", "here")


def check(contents, operand, mode="read", position=0):
    """The trace is on standard input, and may be the operand too."""
    write("trace", contents)
    case = (contents, operand, mode, position)
    for name in NAMES:
        with opened("trace", mode, position) as file:
            assert run(*operand, "--annotate", name, stdin=file) == REFUSED, (case, name)
            for kept in ["trace", "hard", "soft"]:
                assert os.path.samestat(os.stat(kept), os.stat(file.fileno())), (case, name, kept)
        assert read("trace") == contents, (case, name)

    # Even an equal file is saved over.
    write("other", contents)
    with opened("trace", mode, position) as file:
        output(*operand, "--annotate", "other", stdin=file)
    assert read("other") == contents[position:].replace("2 8 r0", "2 8 r0 # dead: 1"), case


def check_standard_input():
    for contents, operand, mode in itertools.product([TRACE, ""], [[], ["-"]], MODES):
        for position in {0, len(HEADER), len(contents)}:
            check(contents, operand, mode, position)


def check_operand():
    for name in NAMES:
        check(TRACE, [name])

    # Standard input isn't the trace if there's a TRACE.
    assert run("trace", "-a", "trace") == REFUSED
    with opened("other") as file:
        output("trace", "-a", "other", stdin=file)


def check_streams():
    """These have nothing to lose, even if --annotate names them too."""
    write("other", "")
    output("-a", "other", input=EVENTS)
    output("-a", "other", stdin=subprocess.DEVNULL)
    output("-a", os.devnull, stdin=subprocess.DEVNULL)


if __name__ == "__main__":
    make_names()
    check_standard_input()
    check_operand()
    check_streams()
