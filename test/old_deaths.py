#!/usr/bin/env python3
"""Checks which deaths the built program, $PROGRAM, names when many others have followed them."""
import os
import subprocess

# From README.md: a pipe's death is forgotten once this many objects have died on later lines.
LIMIT = 250_000

# Objects 1 and 2 both die at line 5.
START = "alloc 1 8 r0\nalloc 2 8 r1\nstore 1 0 2\nroot r1 null\nalloc 3 8 r0\n"
OPTIONS = [[], ["--every", "7"], ["--every", "1000"], ["--every", "1000000000"], ["-a", "saved"]]


def message(*arguments, **stdin):
    command = [os.environ["PROGRAM"], *arguments]
    result = subprocess.run(command, capture_output=True, text=True, timeout=60, **stdin)
    assert (result.returncode, result.stdout) == (1, ""), (arguments, result)
    assert not os.path.exists("saved"), arguments
    return result.stderr


def check(later_deaths, used):
    churn = "".join(f"alloc {4 + n} 8 r0\n" for n in range(later_deaths))
    trace = f"{START}{churn}root r1 {used}\n"
    with open("trace", "w") as file:
        file.write(trace)

    start = f"merlin: line {later_deaths + 6}: object {used}"
    named = f"{start} died at line 5\n"
    piped = named if later_deaths < LIMIT else f"{start} is dead, or was never allocated\n"
    for options in OPTIONS:
        case = (later_deaths, used, options)
        assert message("trace", *options) == named, case
        for name in ["-", "/dev/stdin"]:
            assert message(name, *options, input=trace) == piped, (case, name)
            with open("trace") as file:
                assert message(name, *options, stdin=file) == named, (case, name)


def check_partly_read_input():
    """The trace is only what's left of the file, though the part before it is rejected alike."""
    skipped = "alloc 1 8 r0\nroot r0 null\n\nroot r0 1\n"
    with open("trace", "w") as file:
        file.write(f"{skipped}alloc 1 8 r0\n\nroot r0 null\nroot r0 1\n")

    with open("trace", "rb", buffering=0) as file:
        file.seek(len(skipped))
        assert message(stdin=file) == "merlin: line 4: object 1 died at line 3\n"


if __name__ == "__main__":
    for later_deaths in [LIMIT - 1, LIMIT]:
        for used in [1, 2]:
            check(later_deaths, used)

    check_partly_read_input()
