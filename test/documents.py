#!/usr/bin/env python3
"""Checks that the built program, $PROGRAM, is quick and right on edits to a large document tree.

One root holds the page throughout. To time the program on a trace, save what
`python3 test/documents.py moved_lists` prints, or give a number in place of the name to draw one.
"""
import itertools
import os
import random
import sys
from dataclasses import dataclass
from multiprocessing import Pool

from harness import run, text_of, without_deaths, write
from shapes import dead

PARENT, FIRST, LAST, PREVIOUS, NEXT = range(5)
ROWS, EDITS = 90_000, 100_000

# A run takes a second or so of processor time. One that searched a list at each edit takes minutes.
MAX_SECONDS = 15


@dataclass
class Habits:
    depth: int    # of the body, which holds the lists
    edits: list   # Document's methods, of which each edit takes one
    beside: list  # Document's methods that add another structure
    lists: int = 3
    is_nested: bool = False    # whether the rows start out in some of the lists' ancestors
    cells: int = 0             # in each row
    place: str = "end"         # where a node goes among its siblings
    holds: str = "nothing"     # what other roots hold during an edit
    has_previous: bool = True  # whether siblings are linked both ways
    is_backward: bool = False  # whether the links that lead backward are written first
    clears: bool = True        # whether a removed node's links are cleared


def drawn_habits(seed):
    rng = random.Random(seed)
    return Habits(
        depth=rng.choice([0, 1, 2, 3, 5, 12, 100, 3000]),
        edits=rng.sample(["move_list", "move_row", "replace_row"], rng.randint(1, 3)),
        beside=rng.sample(["array", "log", "roots", "ring"], rng.randint(1, 3)),
        lists=rng.choice([2, 3, 3, 10, 300]),
        cells=rng.choice([0, 0, 2]),
        place=rng.choice(["end", "front", "anywhere"]),
        holds=rng.choice(["nothing", "parent", "neighbors", "cursor"]),
        has_previous=rng.random() < 0.8,
        is_backward=rng.random() < 0.5,
        clears=rng.random() < 0.5,
    )


class Document:
    """Writes a trace that's annotated with its true deaths."""

    def __init__(self, habits):
        self.habits, self.rng = habits, random.Random(1)
        self.lines, self.fields, self.ids, self.chores = [], {}, itertools.count(1), []
        self.body, self.cursor = self.new(0), None
        for structure in habits.beside:
            getattr(self, structure)()
        self.ancestors = []
        for _ in range(habits.depth):
            self.body = self.add(self.body, self.new())
            self.ancestors.append(self.body)
        self.lists = [self.add(self.body, self.new()) for _ in range(habits.lists)]
        rows_in_each = ROWS // (1 + habits.cells) // habits.lists
        holders = self.rng.sample(self.ancestors, habits.lists) if habits.is_nested else self.lists
        parents = [parent for parent in holders for _ in range(rows_in_each)]
        self.rows = [self.fill(self.add(parent, self.new())) for parent in parents]

    def new(self, root=1):
        node = next(self.ids)
        self.lines.append(f"alloc {node} 32 r{root}")
        return node

    def store(self, owner, field, target):
        self.fields[owner, field] = target
        self.lines.append(f"store {owner} {field} {target or 'null'}")

    def root(self, root, target):
        self.lines.append(f"root r{root} {target or 'null'}")

    def set_link(self, node, field, target):
        if field == PREVIOUS and not self.habits.has_previous:
            self.fields[node, field] = target
        else:
            self.store(node, field, target)

    def hold(self, parent, before, after):
        held = {"parent": [parent], "neighbors": [parent, before, after]}
        for root, node in enumerate(held.get(self.habits.holds, []), 10):
            self.root(root, node)

    def link(self, parent, before, after, new_next, new_previous):
        links = [
            (before or parent, NEXT if before else FIRST, new_next),
            (after or parent, PREVIOUS if after else LAST, new_previous),
        ]
        for link in reversed(links) if self.habits.is_backward else links:
            self.set_link(*link)

    def add(self, parent, node, after=None):
        before = self.fields.get((after, PREVIOUS) if after else (parent, LAST))
        self.hold(parent, before, after)
        for field, target in (PARENT, parent), (PREVIOUS, before), (NEXT, after):
            self.set_link(node, field, target)
        self.link(parent, before, after, node, node)
        return node

    def remove(self, node):
        """Leaves it in r1, until the next allocation there."""
        self.root(1, node)
        parent, before, after = (self.fields[node, field] for field in (PARENT, PREVIOUS, NEXT))
        self.hold(parent, before, after)
        self.link(parent, before, after, after, before)
        for field in (PREVIOUS, NEXT, PARENT) if self.habits.clears else ():
            self.set_link(node, field, None)
        return node

    def place(self, node, parent, peers):
        if self.habits.place == "anywhere" and (peer := self.rng.choice(peers)) != node:
            return self.add(self.fields[peer, PARENT], node, peer)
        first = self.fields[parent, FIRST] if self.habits.place == "front" else None
        return self.add(parent, node, first)

    def fill(self, row):
        """Its cells have the numbers just after its own."""
        for _ in range(self.habits.cells):
            self.add(row, self.new(5))
        if self.habits.cells:
            self.root(5, None)
        return row

    def move_ancestor(self):
        node = self.rng.choice(self.ancestors)
        self.add(self.fields[node, PARENT], self.remove(node))

    def move_list(self):
        self.place(self.remove(self.rng.choice(self.lists)), self.body, self.lists)

    def move_row(self):
        self.place(self.remove(self.rng.choice(self.rows)), self.rng.choice(self.lists), self.rows)

    def replace_row(self):
        index = self.rng.randrange(len(self.rows))
        if self.rows[index] == self.cursor:
            return
        old = self.remove(self.rows[index])
        new = self.rows[index] = self.new()
        self.lines[-1] += dead(range(old, old + 1 + self.habits.cells))
        self.fill(self.place(new, self.rng.choice(self.lists), self.rows))

    def array(self):
        array = self.new(2)
        for index in range(100_000):
            self.store(array, index, self.new())

    def log(self):
        log = self.new(3)

        def grow():
            for _ in range(2):
                entry = self.new(4)
                self.store(entry, 0, self.fields.get((log, 0)))
                self.store(log, 0, entry)

        self.chores.append(grow)

    def roots(self):
        for index in range(50_000):
            self.new(1000 + index)

    def ring(self):
        """A cache's entries, one of which is moved to the end at each edit."""
        head = self.new(6)

        def join(before, after):
            self.store(before, NEXT, after)
            self.store(after, PREVIOUS, before)

        def append(entry):
            join(self.fields.get((head, PREVIOUS), head), entry)
            join(entry, head)
            return entry

        def use():
            entry = self.rng.choice(entries)
            self.root(7, entry)
            join(self.fields[entry, PREVIOUS], self.fields[entry, NEXT])
            append(entry)

        entries = [append(self.new(7)) for _ in range(30_000)]
        self.chores.append(use)

    def trace(self):
        for _ in range(EDITS):
            if self.habits.holds == "cursor":
                self.cursor = self.rng.choice(self.rows)
                self.root(8, self.cursor)
            getattr(self, self.rng.choice(self.habits.edits))()
            for chore in self.chores:
                chore()
        return text_of(self.lines)


CASES = {
    "moved_lists": Habits(depth=1, edits=["move_list"], beside=["array"]),
    "replaced_rows": Habits(depth=3, edits=["replace_row"], beside=["array", "log"]),
    "moved_ancestors": Habits(200, ["move_ancestor"], ["log", "ring"], lists=20, is_nested=True),
}
DRAWN = [str(seed) for seed in range(16)]


def habits_of(name):
    return CASES.get(name) or drawn_habits(int(name))


def problem_with(name):
    expected = Document(habits_of(name)).trace()
    write(name, without_deaths(expected))
    result = run(name, "--annotate", "-", cpu_seconds=MAX_SECONDS)
    os.remove(name)
    if result.code < 0:
        return f"{name} was stopped, with a limit of {MAX_SECONDS} s: {habits_of(name)}"
    if result != (0, expected, ""):
        return f"{name} has the wrong output: {habits_of(name)} {result.stderr}"


if __name__ == "__main__":
    if sys.argv[1:]:
        sys.stdout.write(Document(habits_of(sys.argv[1])).trace())
    else:
        with Pool(3) as pool:
            problems = pool.map(problem_with, [*CASES, *DRAWN], chunksize=1)
        sys.exit("\n".join(filter(None, problems)) or None)
