"""Large traces in the shapes of common data structures, each annotated with its true deaths.

They name objects that are far from any root, which is the hard case for the check on dead objects.
To time the program on one, save what `python3 test/shapes.py lru_cache 1000000` prints.
"""
import random
import sys
from collections import OrderedDict


def dead(objects):
    return " # dead: " + " ".join(map(str, objects))


def attach(owner, field, new, size=32):
    """Leaves the new object in r1, until the next allocation."""
    yield f"alloc {new} {size} r1"
    yield f"store {owner} {field} {new}"


def chain(size):
    """A list that hangs from object 0, and has the objects from 1 to size."""
    yield "alloc 0 16 r0"
    for i in range(1, size + 1):
        yield from attach(i - 1, 0, i)
    yield "root r1 null"


def long_list(n):
    """One store kills all of it."""
    yield from chain(n)
    yield "store 0 0 null" + dead(range(1, n + 1))


def queue(n):
    size = n // 4
    yield from chain(size)
    for i in range(1, n - size):
        yield from attach(size + i - 1, 0, size + i)
        yield "root r1 null"
        yield f"store 0 0 {i + 1}" + dead([i])


def round_robin(n):
    """The only way into a ring moves around it, and the far side is used at each step."""
    size = n // 4
    yield from chain(size)
    yield f"store {size} 0 1"
    for i in range(n):
        yield f"store 0 0 {i % size + 1}"
        yield f"store {(i + size // 2) % size + 1} 1 null"
    yield "store 0 0 null" + dead(range(1, size + 1))


def wide_array(n):
    """Each item points back at the array, which no root holds directly."""
    rng, size = random.Random(1), n // 4
    items = {}
    yield from chain(1)
    for new in range(2, n):
        index = rng.randrange(size)
        yield f"alloc {new} 24 r1"
        yield f"store {new} 0 1"
        yield f"store 1 {index} {new}" + (dead([items[index]]) if index in items else "")
        items[index] = new


def emptied_array(n):
    """A large array is filled and cleared, and then handed from one new holder to the next."""
    size = n // 2
    yield "alloc 0 16 r2"
    yield f"alloc 1 {32 * size} r0"
    for target in [0, "null"]:
        for i in range(size):
            yield f"store 1 {32 * i} {target}"
    for holder in range(2, size):
        yield f"alloc {holder} 16 r1"
        yield f"store {holder} 0 1"
        yield f"root r0 {holder}" + (dead([holder - 1]) if holder > 2 else "")


def temporaries(n):
    """Short-lived objects all point at the end of a long list, and reuse a few ids."""
    size = n // 10
    yield from chain(size)
    for i in range(n):
        older = dead([size + 1 + (i - 4) % 5]) if i >= 4 else ""
        yield f"alloc {size + 1 + i % 5} 16 r{1 + i % 4}{older}"
        yield f"store {size + 1 + i % 5} 0 {size}"


def lru_cache(n):
    """A doubly linked ring through object 0. Field 0 leads to newer entries, and field 1 to older."""
    rng, size = random.Random(2), n // 10
    newer, older, entries = {0: 0}, {0: 0}, OrderedDict()

    def join(a, b):
        newer[a], older[b] = b, a
        yield f"store {a} 0 {b}"
        yield f"store {b} 1 {a}"

    yield "alloc 0 16 r0"
    for _ in range(n // 2):
        key = rng.randrange(1, 2 * size)
        if key in entries:
            yield f"root r1 {key}"
            yield from join(older[key], newer[key])
            entries.move_to_end(key)
        else:
            yield f"alloc {key} 48 r1"
            entries[key] = True
        yield from join(older[0], key)
        yield from join(key, 0)
        if len(entries) > size:
            oldest, _ = entries.popitem(last=False)
            first, second = join(0, newer[oldest])
            yield first
            yield second + dead([oldest])


def document(n):
    """A random tree with parent pointers, whose subtrees are sometimes cut off."""
    rng = random.Random(3)
    live, parent, children = [0], {}, {0: set()}
    yield "alloc 0 64 r0"
    for new in range(1, n):
        while (owner := rng.choice(live)) not in children:
            pass
        yield from attach(owner, new, new, rng.randrange(16, 200))
        yield f"store {new} 0 {owner}"
        yield "root r1 null"
        live.append(new)
        parent[new], children[new] = owner, set()
        children[owner].add(new)
        cut = rng.choice(live)
        if cut != 0 and cut in children and rng.random() < 0.1:
            children[parent[cut]].remove(cut)
            subtree = [cut]
            for each in subtree:
                subtree.extend(children.pop(each))
            yield f"store {parent[cut]} {cut} null" + dead(sorted(subtree))


def graph_walk(n):
    """A random graph's only root moves along its references."""
    rng, size = random.Random(5), n // 10
    yield from chain(size)
    yield f"store {size} 0 1"
    jumps = {i: rng.randint(1, size) for i in range(1, size + 1)}
    for owner, target in jumps.items():
        yield f"store {owner} 1 {target}"
    yield "root r0 1" + dead([0])
    at = 1
    for _ in range(n):
        at = rng.choice([at % size + 1, jumps[at]])
        yield f"root r0 {at}"
    yield "root r0 null" + dead(range(1, size + 1))


def tangle(n):
    """Random stores in a ring, whose only way in sometimes jumps to a random place."""
    rng, size = random.Random(4), n // 10
    yield from chain(size)
    yield f"store {size} 0 1"
    for _ in range(n):
        owner = rng.randint(1, size) if rng.random() < 0.99 else 0
        yield f"store {owner} {rng.randint(1, 2) if owner else 0} {rng.randint(1, size)}"
    yield "root r0 null" + dead(range(size + 1))


SHAPES = [
    long_list, queue, round_robin, wide_array, emptied_array, temporaries, lru_cache, document,
    graph_walk, tangle,
]

if __name__ == "__main__":
    shape = {shape.__name__: shape for shape in SHAPES}[sys.argv[1]]
    sys.stdout.writelines(line + "\n" for line in shape(int(sys.argv[2])))
