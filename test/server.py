"""A server's trace, which is the load that the program is tuned on.

To time the program, save what `python3 test/server.py 20000000` prints. Any of these words may
follow the number, and each changes a habit of the traced program:

  fresh      never uses an address again
  untidy     leaves a request's scratch roots as they are, so they keep its objects alive for longer
  bottom_up  allocates a request's objects before the ones that hold them
"""
import random
import sys
from collections import deque

NEXT, PREVIOUS, KEY, VALUE, PARENT, CHILDREN = 16, 24, 32, 40, 8, 16
FANOUT, SUBTREE_DEPTH, WORKERS = 4, 2, 8


class Server:
    def __init__(self, events, habits):
        self.rng, self.habits = random.Random(1), habits
        self.lines, self.free, self.top = [], [], 140_230_000_000_000
        self.capacity, self.queue_size = events // 100, events // 400
        self.base, self.requests = 8, [[] for _ in range(WORKERS)]

        self.cache = self.alloc(48, 0)
        self.array = self.attach(self.cache, KEY, 16 + 8 * self.capacity, 1)
        self.newer, self.older = {self.cache: self.cache}, {self.cache: self.cache}
        self.entries, self.parts = [], {}
        self.queue, self.items = self.alloc(32, 1), deque()
        self.subtrees = []
        self.grow_trunk(self.alloc(64, 2), events // 1200)

    def emit(self, line):
        if self.rng.random() < 0.03:
            line += f" # Handler.java:{self.rng.randrange(900)}"
        self.lines.append(line)

    def alloc(self, size, root):
        if self.free and "fresh" not in self.habits:
            address = self.free.pop()
        else:
            address, self.top = self.top, self.top + (size + 15) // 16 * 16
        self.emit(f"alloc {address} {size} r{root}")
        return address

    def store(self, owner, field, target):
        self.emit(f"store {owner} {field} {target}")

    def root(self, root, target):
        self.emit(f"root r{root} {target}")

    def attach(self, owner, field, size, root):
        new = self.alloc(size, root)
        self.store(owner, field, new)
        return new

    def add_child(self, parent, index):
        child = self.attach(parent, CHILDREN + 8 * index, 64, 3)
        self.store(child, PARENT, parent)
        return child

    def grow_trunk(self, node, subtrees):
        for index in range(FANOUT):
            if subtrees < 2 * FANOUT:
                self.subtrees.append((node, index, self.grow_subtree(node, index, SUBTREE_DEPTH)))
            else:
                self.grow_trunk(self.add_child(node, index), subtrees // FANOUT)

    def grow_subtree(self, parent, index, depth):
        nodes = [self.add_child(parent, index)]
        for each in range(FANOUT if depth else 0):
            nodes += self.grow_subtree(nodes[0], each, depth - 1)
        return nodes

    def replace_subtree(self):
        parent, index, nodes = self.rng.choice(self.subtrees)
        self.root(4, parent)
        new = self.grow_subtree(parent, index, SUBTREE_DEPTH)
        self.free += nodes
        nodes[:] = new

    def join(self, a, b):
        self.newer[a], self.older[b] = b, a
        self.store(a, NEXT, b)
        self.store(b, PREVIOUS, a)

    def make_newest(self, entry):
        self.join(self.older[self.cache], entry)
        self.join(entry, self.cache)

    def unlink(self, entry):
        self.root(5, entry)
        self.join(self.older.pop(entry), self.newer.pop(entry))

    def hit(self):
        entry = self.rng.choice(self.entries)
        self.unlink(entry)
        self.make_newest(entry)

    def miss(self):
        index, evicted = len(self.entries), []
        if index == self.capacity:
            oldest = self.newer[self.cache]
            self.unlink(oldest)
            index, *evicted = self.parts.pop(oldest)
        key, value = self.alloc(32, 6), self.alloc(8 * self.rng.randrange(8, 200), 7)
        entry = self.attach(self.array, 16 + 8 * index, 48, 5)
        self.store(entry, KEY, key)
        self.store(entry, VALUE, value)
        self.make_newest(entry)
        self.entries[index:index + 1] = [entry]
        self.parts[entry] = (index, entry, key, value)
        self.free += evicted

    def enqueue(self):
        item = self.attach(self.items[-1][0] if self.items else self.queue, NEXT, 32, 6)
        self.store(self.queue, PREVIOUS, item)
        self.items.append((item, self.attach(item, VALUE, 96, 7)))
        if len(self.items) > self.queue_size:
            self.free += self.items.popleft()
            self.store(self.queue, NEXT, self.items[0][0])

    def small_tree(self):
        rng, has_parents = self.rng, self.rng.random() < 0.6
        nodes, counts = [self.alloc(64, self.base)], [0]
        for _ in range(rng.randrange(2, 14)):
            new = self.alloc(8 * rng.randrange(2, 16), self.base + 1 + len(nodes) % 2)
            if "bottom_up" in self.habits:
                parent, child, index = new, nodes[-1], 0
            else:
                at = rng.randrange(len(nodes))
                parent, child, index = nodes[at], new, counts[at]
                counts[at] += 1
            self.store(parent, CHILDREN + 8 * index, child)
            if has_parents:
                self.store(child, PARENT, parent)
            nodes.append(new)
            counts.append(0)
        return nodes

    def request(self):
        rng, worker = self.rng, self.rng.randrange(WORKERS)
        self.base = 8 + 5 * worker
        nodes = self.small_tree()
        for _ in range(rng.randrange(1, 3)):
            self.root(self.base + 3, rng.choice(nodes))
        for _ in range(rng.randrange(1, 5)):
            nodes.append(self.alloc(8 * rng.randrange(2, 40), self.base + 4))
        for chance, action in [
            (0.4, self.miss), (0.15, self.enqueue), (0.015, self.replace_subtree), (0.3, self.hit)
        ]:
            if rng.random() < chance or not self.entries:
                action()
        for root in range(1 if "untidy" in self.habits else 5):
            self.root(self.base + root, "null")

        # By now, every root that held part of this worker's last request has been replaced.
        self.free += self.requests[worker]
        self.requests[worker] = nodes


def server(events, habits=()):
    """Yields at least this many lines."""
    traced = Server(events, habits)
    while events > 0:
        traced.request()
        events -= len(traced.lines)
        yield from traced.lines
        traced.lines.clear()


if __name__ == "__main__":
    sys.stdout.writelines(line + "\n" for line in server(int(sys.argv[1]), sys.argv[2:]))
