#!/usr/bin/env python3
"""Runs the built program, $PROGRAM, on about a million events of each shape in shapes.py."""
import os
import re
import subprocess
from multiprocessing import Pool

from shapes import SHAPES


def run(trace, *options):
    # A run takes about a second. One that searched the heap at each event would take many minutes.
    command = [os.environ["PROGRAM"], *options]
    return subprocess.run(command, input=trace, capture_output=True, text=True, timeout=60)


def check(shape):
    name = shape.__name__
    expected = "".join(line + "\n" for line in shape(400_000))
    trace = re.sub(" # dead:.*", "", expected)
    for options in [[], ["--every", "1000000000"]]:
        result = run(trace, "--annotate", "-", *options)
        assert (result.returncode, result.stderr) == (0, ""), (name, options, result.stderr)
        assert result.stdout == expected, f"{name} {options} has the wrong deaths"

    # Use the last object to die, on the very next line.
    end = expected.index("\n", expected.rindex(" # dead:"))
    victim = expected[:end].rsplit(" ", 1)[1]
    line = expected.count("\n", 0, end) + 2
    result = run(f"{expected[:end]}\nroot r9 {victim}{expected[end:]}")
    message = f"merlin: line {line}: object {victim} is dead, or was never allocated\n"
    assert (result.returncode, result.stderr) == (1, message), (name, result.stderr)


if __name__ == "__main__":
    with Pool(3) as pool:
        pool.map(check, SHAPES, chunksize=1)
