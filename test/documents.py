#!/usr/bin/env python3
"""Checks that the built program, $PROGRAM, is quick and right on edits to a large document tree.

One root holds the page throughout. To time the program on a trace, save what
`python3 test/documents.py moved_lists` prints.
"""
import itertools
import os
import random
import re
import resource
import subprocess
import sys
from dataclasses import dataclass
from multiprocessing import Pool

from shapes import dead

PARENT, FIRST, LAST, PREVIOUS, NEXT = range(5)
ROWS, EDITS = 90_000, 100_000

# A run takes a second or so of processor time. One that searched a list at each edit takes minutes.
MAX_SECONDS = 15


@dataclass
class Habits:
    depth: int    # of the body, which holds the lists
    edits: list   # Document's methods, of which each edit takes one
    beside: list  # Document's methods that add another structure
    lists: int = 3


class Document:
    """Writes a trace that's annotated with its true deaths."""

    def __init__(self, habits):
        self.habits, self.rng = habits, random.Random(1)
        self.lines, self.fields, self.ids, self.chores = [], {}, itertools.count(1), []
        self.body = self.new(0)
        for structure in habits.beside:
            getattr(self, structure)()
        for _ in range(habits.depth):
            self.body = self.add(self.body, self.new())
        self.lists = [self.add(self.body, self.new()) for _ in range(habits.lists)]
        self.rows = [
            self.add(parent, self.new()) for parent in self.lists for _ in range(ROWS // habits.lists)
        ]

    def new(self, root=1):
        node = next(self.ids)
        self.lines.append(f"alloc {node} 32 r{root}")
        return node

    def store(self, owner, field, target):
        self.fields[owner, field] = target
        self.lines.append(f"store {owner} {field} {target or 'null'}")

    def root(self, root, target):
        self.lines.append(f"root r{root} {target or 'null'}")

    def link(self, parent, before, after, new_next, new_previous):
        self.store(before or parent, NEXT if before else FIRST, new_next)
        self.store(after or parent, PREVIOUS if after else LAST, new_previous)

    def add(self, parent, node):
        before = self.fields.get((parent, LAST))
        for field, target in (PARENT, parent), (PREVIOUS, before), (NEXT, None):
            self.store(node, field, target)
        self.link(parent, before, None, node, node)
        return node

    def remove(self, node):
        """Leaves it in r1, until the next allocation there."""
        self.root(1, node)
        parent, before, after = (self.fields[node, field] for field in (PARENT, PREVIOUS, NEXT))
        self.link(parent, before, after, after, before)
        for field in PREVIOUS, NEXT, PARENT:
            self.store(node, field, None)
        return node

    def move_list(self):
        self.add(self.body, self.remove(self.rng.choice(self.lists)))

    def replace_row(self):
        index = self.rng.randrange(len(self.rows))
        old, new = self.remove(self.rows[index]), self.new()
        self.lines[-1] += dead([old])
        self.rows[index] = self.add(self.rng.choice(self.lists), new)

    def array(self):
        array = self.new(2)
        for index in range(100_000):
            self.store(array, index, self.new())

    def log(self):
        log = self.new(3)

        def grow():
            for _ in range(2):
                entry = self.new(4)
                self.store(entry, 0, self.fields.get((log, 0)))
                self.store(log, 0, entry)

        self.chores.append(grow)

    def trace(self):
        for _ in range(EDITS):
            getattr(self, self.rng.choice(self.habits.edits))()
            for chore in self.chores:
                chore()
        return "\n".join(self.lines) + "\n"


CASES = {
    "moved_lists": Habits(depth=1, edits=["move_list"], beside=["array"]),
    "replaced_rows": Habits(depth=3, edits=["replace_row"], beside=["array", "log"]),
}


def limit_time():
    resource.setrlimit(resource.RLIMIT_CPU, (MAX_SECONDS, MAX_SECONDS))


def problem_with(name):
    expected = Document(CASES[name]).trace()
    with open(name, "w") as file:
        file.write(re.sub(" # dead:.*", "", expected))

    command = [os.environ["PROGRAM"], name, "--annotate", "-"]
    result = subprocess.run(command, capture_output=True, text=True, preexec_fn=limit_time)
    os.remove(name)
    if result.returncode < 0:
        return f"{name} was stopped, with a limit of {MAX_SECONDS} s: {CASES[name]}"
    if (result.returncode, result.stderr, result.stdout) != (0, "", expected):
        return f"{name} has the wrong output: {CASES[name]} {result.stderr}"


if __name__ == "__main__":
    if sys.argv[1:]:
        sys.stdout.write(Document(CASES[sys.argv[1]]).trace())
    else:
        with Pool(3) as pool:
            problems = [problem for problem in pool.imap(problem_with, CASES) if problem]
        sys.exit("\n".join(problems) or None)
