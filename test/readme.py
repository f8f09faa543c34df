#!/usr/bin/env python3
"""Runs each command that README.md shows after a $, and checks what it prints."""
import os
import re
import shutil
import subprocess
from pathlib import Path

from harness import TIMEOUT

PROJECT = Path(__file__).resolve().parent.parent

# A command, and then the indented or empty lines up to the next command or the next paragraph.
EXAMPLE = re.compile(r"^    \$ (.*)\n((?:    (?!\$ ).*\n|\n)*)", re.MULTILINE)


def check(command, shown):
    streams = {"stdin": subprocess.DEVNULL, "stdout": subprocess.PIPE, "stderr": subprocess.STDOUT}
    printed = subprocess.run(command, shell=True, text=True, timeout=TIMEOUT, **streams).stdout
    expected = [line.removeprefix("    ") for line in shown.rstrip("\n").splitlines()]
    assert printed.splitlines() == expected, f"{command} printed:\n{printed}"


if __name__ == "__main__":
    shutil.copytree(PROJECT / "examples", "examples")
    os.mkdir("tmp")
    os.symlink(os.path.abspath(os.environ["PROGRAM"]), "tmp/merlin")
    examples = EXAMPLE.findall((PROJECT / "README.md").read_text())
    assert examples, "README.md has no examples"
    for example in examples:
        check(*example)
