"""What the checks in this folder share: how to run the built program, $PROGRAM, and give it files.

Each check is a script that begins with #!, and starts in an empty folder. None imports another.
"""
import os
import re
import resource
import subprocess
from collections import namedtuple

# A run takes about a second. One that searched the heap at each event would take many minutes.
TIMEOUT = 60

# The shortest of these runs on one core, and the others on several.
INTERVALS = [[], ["--every", "100"], ["--every", "1000"], ["--every", "1000000000"]]

# A file on standard input starts with this line, so that a check can have it partly read.
HEADER = "# run 7\n"
MODES = {"read": os.O_RDONLY, "edit": os.O_RDWR, "append": os.O_RDWR | os.O_APPEND}

Result = namedtuple("Result", "code stdout stderr")


def start(*arguments, stdin=subprocess.PIPE, cpu_seconds=None):
    """Starts a run for `finish` to end. It may have a limit on its processor time."""

    def limit_time():
        resource.setrlimit(resource.RLIMIT_CPU, (cpu_seconds, cpu_seconds))

    return subprocess.Popen(
        [os.environ["PROGRAM"], *arguments],
        stdin=stdin,
        stdout=subprocess.PIPE,
        stderr=subprocess.PIPE,
        preexec_fn=limit_time if cpu_seconds else None,
    )


def finish(process, input="", timeout=TIMEOUT):
    with process:
        try:
            stdout, stderr = process.communicate(input.encode() or None, timeout=timeout)
        finally:
            process.kill()
    return Result(process.returncode, stdout.decode(), stderr.decode())


def run(*arguments, input="", stdin=subprocess.PIPE, cpu_seconds=None):
    """Standard input is a pipe that has `input`, unless `stdin` gives a file."""
    process = start(*arguments, stdin=stdin, cpu_seconds=cpu_seconds)
    return finish(process, input, timeout=None if cpu_seconds else TIMEOUT)


def output(*arguments, **options):
    """Returns what a run prints, which has to succeed."""
    result = run(*arguments, **options)
    assert (result.code, result.stderr) == (0, ""), (arguments, result.code, result.stderr)
    return result.stdout


def rejection(*arguments, **options):
    """Returns the message of a run, which has to reject its trace and print nothing else."""
    result = run(*arguments, **options)
    assert (result.code, result.stdout) == (1, ""), (arguments, result.code, result.stderr)
    return result.stderr


def text_of(lines):
    return "".join(line + "\n" for line in lines)


def without_deaths(annotated):
    return re.sub(" # dead:.*", "", annotated)


def write(name, text):
    with open(name, "wb") as file:
        file.write(text.encode())


def read(name):
    with open(name, "rb") as file:
        return file.read().decode()


def opened(name, mode="read", position=0):
    file = open(os.open(name, MODES[mode]), "rb", buffering=0)
    file.seek(position)
    return file


def ways_to_open():
    """Yields a mode, a position, and whether README.md says that it's read like a pipe."""
    for mode in MODES:
        for position in [0, len(HEADER)]:
            yield mode, position, mode != "read" or position > 0
