#!/usr/bin/env python3
"""Gives the built program, $PROGRAM, a file as standard input, opened in every way that it can be."""
import itertools
import os
import subprocess

HEADER, EVENTS = b"# run 7\n", b"alloc 1 8 r0\nalloc 2 8 r0\n"
MODES = {"read": os.O_RDONLY, "edit": os.O_RDWR, "append": os.O_RDWR | os.O_APPEND}


def write(name, contents):
    with open(name, "wb") as file:
        file.write(contents)


def read(name):
    with open(name, "rb") as file:
        return file.read()


def opened(name, mode, position):
    file = open(os.open(name, MODES[mode]), "rb", buffering=0)
    file.seek(position)
    return file


def run(*arguments, **stdin):
    command = [os.environ["PROGRAM"], *arguments]
    result = subprocess.run(command, capture_output=True, timeout=60, **stdin)
    return result.returncode, result.stderr.decode()


def check_saving():
    """It refuses every name for the trace, and saves over any other file, even an equal one."""
    refused = (2, "merlin: --annotate names the trace itself\n")
    write("trace", b"")
    os.link("trace", "hard")
    os.symlink("trace", "soft")
    os.symlink(".", "here")
    names = ["trace", os.path.abspath("trace"), "hard", "soft", "here/trace", "/dev/stdin"]
    for contents, mode, operand in itertools.product([HEADER + EVENTS, b""], MODES, [[], ["-"]]):
        write("trace", contents)
        for position in {0, len(HEADER), len(contents)}:
            case = (contents, mode, operand, position)
            for name in names:
                with opened("trace", mode, position) as file:
                    assert run(*operand, "-a", name, stdin=file) == refused, (case, name)
                    assert os.path.samestat(os.stat("trace"), os.stat(file.fileno())), (case, name)
                assert read("trace") == contents, (case, name)

            write("other", contents)
            with opened("trace", mode, position) as file:
                assert run(*operand, "-a", "other", stdin=file) == (0, ""), case
            assert read("other") == contents[position:].replace(b"2 8 r0", b"2 8 r0 # dead: 1"), case


def check_saving_from_streams():
    """These have nothing to lose, even if --annotate names them too."""
    write("other", b"")
    assert run("-a", "other", input=EVENTS) == (0, "")
    assert run("-a", "other", stdin=subprocess.DEVNULL) == (0, "")
    assert run("-a", os.devnull, stdin=subprocess.DEVNULL) == (0, "")


if __name__ == "__main__":
    check_saving()
    check_saving_from_streams()
