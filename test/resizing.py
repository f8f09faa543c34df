#!/usr/bin/env python3
"""Checks how far the built program reads a file on standard input that shrinks or grows."""
import os

from harness import HEADER, finish, opened, start, ways_to_open, write

# The file is too long to have been read by the time that its first line is printed.
HALF = "root r0 null\n" * 500_000
BEFORE = HEADER + 2 * HALF


def check(after, mode, position, is_like_pipe):
    write("trace", BEFORE)
    with opened("trace", mode, position) as file:
        process = start("-a", "-", stdin=file)

    first = os.read(process.stdout.fileno(), 1).decode()
    with open("trace", "a") as file:
        file.write(after[len(BEFORE):])
        file.truncate(len(after))

    result = finish(process)
    printed = first + result.stdout
    case = (len(after), mode, position)
    if is_like_pipe:
        assert (result.code, printed) == (0, after[position:]), case
    elif len(after) < len(BEFORE):
        assert result.code == 2, case
    else:
        assert (result.code, printed) == (0, BEFORE), case


if __name__ == "__main__":
    for after in [HEADER + HALF, HEADER + 3 * HALF]:
        for way in ways_to_open():
            check(after, *way)
