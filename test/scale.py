#!/usr/bin/env python3
"""Runs the built program, $PROGRAM, on about a million events of each trace in shapes.py and server.py."""
from multiprocessing import Pool

from harness import INTERVALS, output, rejection, text_of, without_deaths, write
from server import server
from shapes import SHAPES


def check(shape):
    name = shape.__name__
    expected = text_of(shape(400_000))
    trace = without_deaths(expected)
    for options in [[], ["--every", "1000000000"]]:
        annotated = output("--annotate", "-", *options, input=trace)
        assert annotated == expected, f"{name} {options} has the wrong deaths"

    # Use the last object to die, on the very next line.
    end = expected.index("\n", expected.rindex(" # dead:"))
    victim = expected[:end].rsplit(" ", 1)[1]
    line = expected.count("\n", 0, end) + 2
    misused = f"{expected[:end]}\nroot r9 {victim}{expected[end:]}"
    write(name, misused)
    message = f"merlin: line {line}: object {victim} died at line {line - 1}\n"
    for printed in [rejection(input=misused), rejection(name)]:
        assert printed == message, (name, printed)


def check_server(habits):
    trace = text_of(server(1_000_000, habits))
    for options in [[], ["--annotate", "-"]]:
        outputs = {output(*options, *every, input=trace) for every in INTERVALS}
        assert len(outputs) == 1, f"{habits} depends on the interval"


if __name__ == "__main__":
    with Pool(3) as pool:
        pool.map(check, SHAPES, chunksize=1)
        pool.map(check_server, [[], ["fresh", "untidy"], ["bottom_up"]], chunksize=1)
