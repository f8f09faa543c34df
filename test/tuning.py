#!/usr/bin/env python3
"""Checks the nurseries and sites that $PROGRAM reports for a server's trace of a million events.

The expected tables are worked out from the deaths in the annotated trace, which scale.py checks.
"""
from collections import Counter, defaultdict

from harness import INTERVALS, output, text_of
from server import server

# The first is too small for some objects, and the last is never collected.
SIZES = [1024, 1 << 20, 1 << 30]
OPTIONS = ["--sites", "--top", "1000000"] + [f"--nursery={size}" for size in SIZES]


class Nursery:
    """Keeps its live objects, and counts each class of bytes by site."""

    def __init__(self, size):
        self.size, self.used, self.live, self.promotions = size, 0, {}, []
        self.died_young, self.promoted, self.too_large = Counter(), Counter(), Counter()

    def allocate(self, name, size, site):
        if size > self.size:
            self.too_large[site] += size
            return
        if self.used + size > self.size:
            self.promotions.append(self.live_bytes())
            for survivor_size, survivor_site in self.live.values():
                self.promoted[survivor_site] += survivor_size
            self.used, self.live = 0, {}
        self.used += size
        self.live[name] = (size, site)

    def kill(self, name):
        if name in self.live:
            size, site = self.live.pop(name)
            self.died_young[site] += size

    def live_bytes(self):
        return sum(size for size, _ in self.live.values())

    def row(self):
        died, promoted, large = (sum(each.values()) for each in [self.died_young, self.promoted, self.too_large])
        worst = max(self.promotions, default=0)
        return [self.size, len(self.promotions), died, promoted, large, self.live_bytes(), worst, survival(promoted, died)]


def survival(promoted, died):
    return "%d.%d%%" % divmod(1000 * promoted // (promoted + died), 10) if promoted + died else "-"


def ranked(rows, column):
    return sorted(rows, key=lambda row: (-row[column], row[-1]))


def expected_tables(annotated):
    nurseries, live, clock = [Nursery(size) for size in SIZES], {}, 0
    sizes, lives, killings, alive = defaultdict(list), defaultdict(list), defaultdict(list), Counter()
    for line in annotated.splitlines():
        line, _, dead = line.partition(" # dead:")
        event, _, comment = line.partition("#")
        words, site = event.split(), comment.strip() or "(none)"
        if words[0] == "alloc":
            name, size = words[1], int(words[2])
            clock += size
            live[name] = (size, site, clock)
            sizes[site].append(size)
            for nursery in nurseries:
                nursery.allocate(name, size, site)
        if dead:
            killings[site].append([live[name][0] for name in dead.split()])
        for name in dead.split():
            _, birthplace, born = live.pop(name)
            lives[birthplace].append(clock - born)
            for nursery in nurseries:
                nursery.kill(name)

    for size, site, _ in live.values():
        alive[site] += size
    means = {site: sum(each) // len(each) for site, each in lives.items()}
    first = nurseries[0]
    return [
        [nursery.row() for nursery in nurseries],
        ranked([[len(each), sum(each), alive[site], means.get(site, "-"), site] for site, each in sizes.items()], 1),
        ranked([[len(each), sum(map(len, each)), sum(map(sum, each)), site] for site, each in killings.items()], 2),
        ranked([[size, survival(size, first.died_young[site]), site] for site, size in first.promoted.items()], 0),
    ]


def rows_of(table, headings):
    rows = [line.replace(",", "").split() for line in table.splitlines()[headings:]]
    return [[int(cell) if cell.isdigit() else cell for cell in row] for row in rows]


if __name__ == "__main__":
    trace = text_of(server(1_000_000))
    annotated, report = output("--annotate", "-", input=trace), output(*OPTIONS, input=trace)
    for every in INTERVALS:
        for each in [trace, annotated]:
            assert output(*OPTIONS, *every, input=each) == report, f"the report differs with {every}"

    sections = report.split("\n\n")
    tables = [rows_of(table, 2) for table in sections[-4:]]
    for number, (table, expected) in enumerate(zip(tables, expected_tables(annotated))):
        assert table == expected, f"table {number} is wrong"

    nurseries, allocations, killings, promotions = tables
    allocated, died, alive = (row[-2:] for row in rows_of(sections[1], 1))
    assert all(sum(row[2:6]) == allocated[1] for row in nurseries)
    assert [sum(row[column] for row in allocations) for column in [0, 1, 2]] == allocated + alive[1:]
    assert [sum(row[column] for row in killings) for column in [1, 2]] == died
    assert sum(row[0] for row in promotions) == nurseries[0][3]
