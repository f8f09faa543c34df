#!/usr/bin/env python3
"""Checks which deaths the built program names when many others have followed them."""
import os

from harness import HEADER, opened, rejection, ways_to_open, write

# From README.md: a pipe's death is forgotten once this many objects have died on later lines.
LIMIT = 250_000

# Objects 1 and 2 both die at line 5.
START = "alloc 1 8 r0\nalloc 2 8 r1\nstore 1 0 2\nroot r1 null\nalloc 3 8 r0\n"
OPTIONS = [[], ["--every", "7"], ["--every", "1000"], ["--every", "1000000000"], ["-a", "saved"]]


def message(*arguments, **stdin):
    printed = rejection(*arguments, **stdin)
    assert not os.path.exists("saved"), arguments
    return printed


def trace_with(later_deaths, used):
    churn = "".join(f"alloc {4 + n} 8 r0\n" for n in range(later_deaths))
    return f"{START}{churn}root r1 {used}\n"


def expected_message(later_deaths, used, is_like_pipe, death=5):
    is_forgotten = is_like_pipe and later_deaths >= LIMIT
    fate = "is dead, or was never allocated" if is_forgotten else f"died at line {death}"
    return f"merlin: line {death + later_deaths + 1}: object {used} {fate}\n"


def check_file_and_pipe(later_deaths, used):
    trace = trace_with(later_deaths, used)
    write("trace", trace)
    named = expected_message(later_deaths, used, is_like_pipe=False)
    piped = expected_message(later_deaths, used, is_like_pipe=True)
    for options in OPTIONS:
        case = (later_deaths, used, options)
        assert message("trace", *options) == named, case
        for name in ["-", "/dev/stdin"]:
            assert message(name, *options, input=trace) == piped, (case, name)
            with opened("trace") as file:
                assert message(name, *options, stdin=file) == named, (case, name)


def check_ways_to_open(later_deaths, used):
    """The header only counts as a line if standard input is at its start."""
    write("trace", HEADER + trace_with(later_deaths, used))
    for mode, position, is_like_pipe in ways_to_open():
        expected = expected_message(later_deaths, used, is_like_pipe, 6 if position == 0 else 5)
        with opened("trace", mode, position) as file:
            assert message(stdin=file) == expected, (later_deaths, used, mode, position)


def check_partly_read_input():
    """The trace is only what's left of the file, though the part before it is rejected alike."""
    skipped = "alloc 1 8 r0\nroot r0 null\n\nroot r0 1\n"
    write("trace", f"{skipped}alloc 1 8 r0\n\nroot r0 null\nroot r0 1\n")
    with opened("trace", position=len(skipped)) as file:
        assert message(stdin=file) == "merlin: line 4: object 1 died at line 3\n"


if __name__ == "__main__":
    for later_deaths in [LIMIT - 1, LIMIT]:
        for used in [1, 2]:
            check_file_and_pipe(later_deaths, used)
            check_ways_to_open(later_deaths, used)

    check_partly_read_input()
