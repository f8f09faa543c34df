#!/usr/bin/env python3
"""Runs the built program, $PROGRAM, on about a million events of each trace in shapes.py and server.py."""
import os
import re
import subprocess
from multiprocessing import Pool

from server import server
from shapes import SHAPES

INTERVALS = [[], ["--every", "100"], ["--every", "1000"], ["--every", "1000000000"]]


def run(trace, *options):
    # A run takes about a second. One that searched the heap at each event would take many minutes.
    command = [os.environ["PROGRAM"], *options]
    return subprocess.run(command, input=trace, capture_output=True, text=True, timeout=60)


def check(shape):
    name = shape.__name__
    expected = "".join(line + "\n" for line in shape(400_000))
    trace = re.sub(" # dead:.*", "", expected)
    for options in [[], ["--every", "1000000000"]]:
        result = run(trace, "--annotate", "-", *options)
        assert (result.returncode, result.stderr) == (0, ""), (name, options, result.stderr)
        assert result.stdout == expected, f"{name} {options} has the wrong deaths"

    # Use the last object to die, on the very next line.
    end = expected.index("\n", expected.rindex(" # dead:"))
    victim = expected[:end].rsplit(" ", 1)[1]
    line = expected.count("\n", 0, end) + 2
    misused = f"{expected[:end]}\nroot r9 {victim}{expected[end:]}"
    with open(name, "w") as file:
        file.write(misused)

    message = f"merlin: line {line}: object {victim} died at line {line - 1}\n"
    for result in [run(misused), run("", name)]:
        assert (result.returncode, result.stderr) == (1, message), (name, result.stderr)


def check_server(habits):
    trace = "".join(line + "\n" for line in server(1_000_000, habits))
    for output in [[], ["--annotate", "-"]]:
        # The shortest of these intervals runs on one core, and the others on several.
        results = [run(trace, *output, *every) for every in INTERVALS]
        assert all((each.returncode, each.stderr) == (0, "") for each in results), habits
        assert len({each.stdout for each in results}) == 1, f"{habits} depends on the interval"


if __name__ == "__main__":
    with Pool(3) as pool:
        pool.map(check, SHAPES, chunksize=1)
        pool.map(check_server, [[], ["fresh", "untidy"], ["bottom_up"]], chunksize=1)
