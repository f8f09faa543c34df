# merlin

Reads a trace of allocations, stores and root changes, and finds the exact event at which each
object became unreachable. It writes an annotated trace, histograms of lifetimes, and the single
stores that killed the most bytes.

    stet build -o tmp/merlin
    tmp/merlin examples/cache.trace                       # prints the report
    tmp/merlin examples/cache.trace -a tmp/cache.deaths   # saves the annotated trace too
    tmp/merlin -a - < examples/cache.trace                # prints only the annotated trace

The last of those prints:

    # A cache with two entries that refer to each other.
    alloc 1 16 r0
    alloc 2 4096 r1
    store 1 0 2
    alloc 3 512 r1
    store 2 0 3
    store 3 0 2
    alloc 4 24 r1
    alloc 5 24 r1 # dead: 4
    store 1 0 null  # cache.clear() # dead: 2 3

`--top N` sets how many stores are listed. `--every N` collects after every N lines, which changes
the time and the memory, and never the output. By default it collects after about each 256 KB of the
trace. With an N below 256 it uses only one core.

The exit code is 1 if the trace is rejected, and 2 for a wrong option or a file that can't be read
or written.

## The trace

| Line | Event |
|-|-|
| `alloc OBJECT BYTES ROOT` | Makes an object whose fields are null, and puts it in a root in place of what was there |
| `store OBJECT FIELD TARGET` | Points one of an object's fields at the target |
| `root ROOT TARGET` | Points a root at the target |

Objects and fields are decimal numbers of up to 64 bits, such as addresses and offsets. A root is an
`r` and such a number, and a target is an object or `null`. A `#` starts a comment.

The trace is rejected at the first line that's malformed, uses an object that isn't alive, allocates
a live object's number, or takes the bytes allocated past 2^63 - 1. A dead object's number is free
to be allocated again.

## The output

- **The annotated trace** has the same lines as the trace, and `# dead:` after each event that
  killed something, with those objects oldest first. It's a valid trace too.
- **The histograms** measure each dead object's lifetime in two ways: by the events after its
  allocation, and by the bytes that those events allocated, up to and including the one that killed
  it. Objects that are alive at the end are only in the totals.
- **The stores that killed the most bytes** are listed with their comments, so a tracer can put a
  source location there. Root changes have a list of their own, which includes any allocation that
  killed something by replacing a root.

## How it works

An object is stamped whenever it loses a reference. A collection finds the dead objects and pushes
their stamps along their references, latest first (src/merlin.stet).

The trace is taken a window at a time, with a collection after each. A window goes through these
stages (src/batch.stet), and four cores work on different windows at once (src/pipeline.stet).

| Stage | What it does | In src/ |
|-|-|-|
| read | Cuts the input into runs of whole lines | cutter |
| scan | Reads the usual lines with vector code, and the rest with a plain parser | scanner, trace |
| resolve | Finds the object that each number stands for | names, id_table |
| replay | Applies the events to a heap, stamps objects, and finds the dead | tracker, heap |
| release | Frees the dead objects' numbers and places | names |
| settle | Dates each death, and adds it to the report | ledger, merlin, report |
| annotate | Adds the deaths to the lines | annotation |
| write | Prints or saves those lines, or reports a rejected one | main, early_sync |

A collection doesn't trace the live heap. It sweeps outward from the objects that may have lost
their last path from a root, and puts back any that turn out to have another (src/heap.stet).

Stamps can't catch a trace that brings a dead object back before the next collection. So a use of an
object that isn't surely alive makes it sweep first. If sweeps keep putting back a large structure,
it checks each use against a forest of known paths from the roots instead, and collects less often
(src/liveness.stet).

## Speed

These times are for four cores. The server trace is the load in TICKET.md, and is what
`python3 test/server.py 20000000` prints: 664 MB, with a million live objects.

| Trace | Events | Time | Memory |
|-|-|-|-|
| The server, for the report alone | 20 million | 0.6 s | 91 MB |
| The server, with the annotated trace saved | 20 million | 0.9 s | 97 MB |
| Lists, queues, caches and trees (test/shapes.py) | 2 to 4 million | 0.07 to 0.6 s | 24 to 136 MB |
| Random graphs (test/shapes.py) | 1.3 million | 3 s | 74 MB |
| A heap of a few objects | 90 million | 3.5 s | 27 MB |
| examples/cache.trace | 9 | 3 ms | 3 MB |

On one core, the server's report takes 1.5 s.

It's slower when the only way into a large cyclic structure keeps moving, as in the random graphs,
because each move needs a search. At worst each event searches the whole heap, as when a doubly
linked list's only root jumps from end to end, which took 2 ms a jump for 10,000 objects.

## What's proved and what's tested

Proved:
- No line of input can crash the plain parser. The scanner, which gets the lines first and reads
  most of them by itself, is only tested.
- Adding a lifetime to a histogram counts the object and its bytes in the one row whose range has
  that lifetime. Working out the lifetime, and printing the rows, are only tested.

Only tested:
- Death times, and which objects can be used, match a model that traces after every event. That's
  tried on random traces, and on every three events that can follow a small ring.
- The scanner reads generated lines, well formed or not, just as the plain parser does.
- The output is the same however often it collects, and on one core or several.
- The members of a cycle die at the same event.
- The built program gets every death right in nine traces of about a million events, and rejects
  each when a use of a dead object is added (test/scale.py).
- Its output for three server traces of a million events is the same at four intervals.
- The ranking matches a sort, and the annotated file is saved whole or not at all.

Indexes and sums outside the plain parser are checked as it runs, unless the compiler can tell that
they're safe. It stops with a panic if the heap ever holds more than 2^32 objects or references at
once, which would take tens of gigabytes at the least.
