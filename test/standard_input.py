#!/usr/bin/env python3
"""Gives the built program, $PROGRAM, a file as standard input, opened in several ways."""
import itertools
import os
import subprocess

from old_deaths import LIMIT

HEADER, EVENTS = b"# run 7\n", b"alloc 1 8 r0\nalloc 2 8 r0\n"
MODES = {"read": os.O_RDONLY, "edit": os.O_RDWR, "append": os.O_RDWR | os.O_APPEND}


def write(name, contents):
    with open(name, "wb") as file:
        file.write(contents)


def read(name):
    with open(name, "rb") as file:
        return file.read()


def opened(name, mode, position):
    file = open(os.open(name, MODES[mode]), "rb", buffering=0)
    file.seek(position)
    return file


def run(*arguments, **stdin):
    command = [os.environ["PROGRAM"], *arguments]
    result = subprocess.run(command, capture_output=True, timeout=60, **stdin)
    return result.returncode, result.stderr.decode()


def check_saving():
    """It refuses every name for the trace, and saves over any other file, even an equal one."""
    refused = (2, "merlin: --annotate names the trace itself\n")
    write("trace", b"")
    os.link("trace", "hard")
    os.symlink("trace", "soft")
    os.symlink(".", "here")
    names = ["trace", os.path.abspath("trace"), "hard", "soft", "here/trace", "/dev/stdin"]
    for contents, mode, operand in itertools.product([HEADER + EVENTS, b""], MODES, [[], ["-"]]):
        write("trace", contents)
        for position in {0, len(HEADER), len(contents)}:
            case = (contents, mode, operand, position)
            for name in names:
                with opened("trace", mode, position) as file:
                    assert run(*operand, "-a", name, stdin=file) == refused, (case, name)
                    assert os.path.samestat(os.stat("trace"), os.stat(file.fileno())), (case, name)
                assert read("trace") == contents, (case, name)

            write("other", contents)
            with opened("trace", mode, position) as file:
                assert run(*operand, "-a", "other", stdin=file) == (0, ""), case
            annotated = contents[position:].replace(b"2 8 r0", b"2 8 r0 # dead: 1")
            assert read("other") == annotated, case


def check_saving_from_streams():
    """These have nothing to lose, even if --annotate names them too."""
    write("other", b"")
    assert run("-a", "other", input=EVENTS) == (0, "")
    assert run("-a", "other", stdin=subprocess.DEVNULL) == (0, "")
    assert run("-a", os.devnull, stdin=subprocess.DEVNULL) == (0, "")


def ways_to_open():
    """Yields a mode, a position, and whether README.md says that it's read like a pipe."""
    for mode, position in itertools.product(MODES, [0, len(HEADER)]):
        yield mode, position, mode != "read" or position > 0


def check_old_deaths():
    """Object 1 dies at the second event, and this many objects die after it."""
    for later_deaths in [LIMIT - 1, LIMIT]:
        churn = b"".join(b"alloc %d 8 r0\n" % (3 + n) for n in range(later_deaths))
        write("trace", HEADER + EVENTS + churn + b"root r1 1\n")
        for mode, position, is_like_pipe in ways_to_open():
            death = 3 if position == 0 else 2
            is_forgotten = is_like_pipe and later_deaths == LIMIT
            fate = "is dead, or was never allocated" if is_forgotten else f"died at line {death}"
            message = f"merlin: line {death + later_deaths + 1}: object 1 {fate}\n"
            with opened("trace", mode, position) as file:
                assert run(stdin=file) == (1, message), (later_deaths, mode, position)


def check_resizing():
    """The file is too long to have been read by the time that its first line is printed."""
    half = b"root r0 null\n" * 500_000
    before = HEADER + 2 * half
    for after, (mode, position, is_like_pipe) in itertools.product(
        [HEADER + half, HEADER + 3 * half], ways_to_open()
    ):
        write("trace", before)
        command = [os.environ["PROGRAM"], "-a", "-"]
        pipes = {"stdout": subprocess.PIPE, "stderr": subprocess.PIPE, "bufsize": 0}
        with opened("trace", mode, position) as file:
            process = subprocess.Popen(command, stdin=file, **pipes)

        first = process.stdout.read(1)
        with open("trace", "ab") as file:
            file.write(after[len(before):])
            file.truncate(len(after))

        printed = first + process.communicate(timeout=60)[0]
        case = (len(after), mode, position)
        if is_like_pipe:
            assert (process.returncode, printed) == (0, after[position:]), case
        elif len(after) < len(before):
            assert process.returncode == 2, case
        else:
            assert (process.returncode, printed) == (0, before), case


if __name__ == "__main__":
    check_saving()
    check_saving_from_streams()
    check_old_deaths()
    check_resizing()
