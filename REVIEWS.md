# Reviews

## 2027-01-07, of b925df2

Two bugs, both when standard input is a file that's been partly read or is open for writing too. No
wrong death, report or rejected line was found.

### What was tried
- 6,375 random traces of up to 9,000 events, over half of them with a misuse, against a new model
  that traces after every event. The annotated trace, every row of the report and the message all
  matched, at three intervals, as TRACE, by `< FILE` and from a pipe. They had reused and 64-bit
  numbers, sizes from 0 to 2^40, CR LF, a byte-order mark and old annotations.
- A trace that's cut short, grown, replaced, removed or rewritten while it's read. Links, named
  pipes, a socket, a full disk, Ctrl-C, two runs saving one file, the command piped into itself, one
  to four cores, the largest options and a line of 100 MB.
- The time and memory of 22 shapes of heap, with up to 24 million events.

### Bugs

**1. `--annotate` can overwrite a trace that comes by `< FILE`, and lose part of it.**

    printf '# run 7\nalloc 1 8 r0\nalloc 2 8 r0\n' > T
    { read -r header; tmp/main -a T; } < T

It should exit with 2 and leave T alone, as `tmp/main -a T < T` does. NOTES.md says that
"`--annotate` refuses to name the file that the trace is read from, as TRACE or by `< FILE`". It
exits with 0 and replaces T, and the line `# run 7` is gone. `tmp/main -a T <> T` replaces T too.

**2. A file on standard input doesn't always get the line of an old death.**

    { echo '# run 7'; echo 'alloc 1 8 r0'; seq -f 'alloc %.0f 8 r0' 2 250002; echo 'root r1 1'; } > T
    { read -r header; tmp/main; } < T
    tmp/main <> T

These should say `line 250003: object 1 died at line 2` and `line 250004: object 1 died at line 3`.
README.md says that a file "as TRACE or by `< FILE`, is read again to find the death, however long
ago it was", and `tmp/main < T` does name it. Both say `object 1 is dead, or was never allocated`,
as for a pipe. So does a run whose standard input is Python's `tempfile.TemporaryFile()`.

### For the owner to decide
- **A pipe's old deaths aren't named,** though the ticket asks for any death. `cat T | tmp/main`,
  with bug 2's trace, gives no line. This is the open question in NOTES.md.
- **A trace that's cut in the middle of a line can give a wrong death with no warning,** since the
  last line needs no LF. After `alloc 1 8 r0` and `alloc 12 8 r1`, a `root r1 12` that has lost its
  last digit is accepted, and kills 12. A tracer that crashed or is still writing leaves such a file.
- **A file of bug 2's kind that shrinks while it's read gives exit code 0,** with the results for
  what was left. A TRACE, or a plain `< FILE`, fails with 2.
- **A file that's rewritten during the run can get a death's line from its new text.** With lines 2
  and 3 swapped after they'd been read, the message gave line 3 for a death at line 2.
- **A list that grows at its head is costly, though it has no cycle.** The trace repeats
  `alloc N 16 r1`, `store N 0 N-1` and `store 0 0 N`. A million objects take 360 MB, four times the
  server in README.md, and 8 million take 2.7 GB. With `--every 1000` the million take 48 s in place
  of 1 s. This trace also uses the forest of paths, whose answers aren't proved.
- **A root that jumps about a cyclic structure takes minutes,** as README.md warns. It was 2.2 ms a
  jump between the ends of a doubly linked list of 10,000, which makes 4 minutes for 100,000 lines.
- **`-a FILE > FILE` loses the report, and Ctrl-C leaves a hidden copy** (193 MB here), as README.md
  warns.

## 2027-01-07, of 409c9fe

One new bug: ordinary edits to a document tree can take minutes. No wrong death, report or rejected
line was found. The code is as it was at the review above, so its bugs and gaps are still open.

### What was tried
- 1,117 random traces of 20,000 to 220,000 lines, most with a misuse, against a new model that
  traces after every event. They have cycles and wide objects, and a profile of ten showed the
  forest of paths in eight. The annotated trace and the message matched, at three intervals and from
  a pipe.
- One trace of 4.4 billion events and 1.3 TB allocated, which passes 32 bits of events and 40 of
  bytes. Its totals, lifetimes and nursery were right.
- The time of 19 data structures, alone and beside a growing list, and of some 400 document trees.
- 10,800 runs, six at a time, of a trace that's rejected while it's still being read. Each named the
  same death.
- Pipes that stall for 200 s or don't block, a terminal, closed streams, a limit on file size, odd
  file names, `-a` to a device or a pipe or through links, and odd bytes in sites.

### Bugs

**1. Editing a document tree takes minutes, though one root holds it throughout.** This prints a
trace of 1.8 million events (37 MB). A page has three lists of 30,000 rows, and a list is moved to
the end of its parent 100,000 times. An array of 100,000 objects in another root is never used
again.

    import itertools, random
    random.seed(1); fields = {}; ids = itertools.count(1)
    def new(root=1): x = next(ids); print(f"alloc {x} 32 r{root}"); return x
    def put(x, field, to): fields[x, field] = to; print("store", x, field, to or "null")
    def add(p, x):  # Fields 0 to 4 are the parent, first child, last child, previous and next.
        a = fields.get((p, 2)); put(x, 0, p); put(x, 3, a); put(x, 4, None)
        put(a, 4, x) if a else put(p, 1, x); put(p, 2, x); return x
    def remove(x):
        print("root r1", x); p, a, b = fields[x, 0], fields[x, 3], fields[x, 4]
        put(a, 4, b) if a else put(p, 1, b); put(b, 3, a) if b else put(p, 2, a)
        for field in 3, 4, 0: put(x, field, None)
        return x
    page, array = new(0), new(2)
    for i in range(100_000): put(array, i, new())
    body = add(page, new()); lists = [add(body, new()) for _ in range(3)]
    for p in lists:
        for _ in range(30_000): add(p, new())
    for _ in range(100_000): add(body, remove(random.choice(lists)))

`tmp/main` on that trace should take about a second. It takes 0.2 s without the line that fills the
array, which has nothing to do with the page. With that line it took **150 s**, and 144 s with
`--every 10000000`. It rightly finds that nothing died.

It also happens when nothing large moves. With these in place of the last four lines, single rows
are replaced while a separate log grows. That took **58 s** for 2.5 million events, against 0.1 s
without the log's line.

    body = add(add(add(page, new()), new()), new()); lists = [add(body, new()) for _ in range(3)]
    rows = [add(p, new()) for p in lists for _ in range(30_000)]
    log = new(3)
    for _ in range(100_000):
        j = random.randrange(len(rows)); remove(rows[j]); rows[j] = add(random.choice(lists), new())
        for _ in range(2): x = new(4); put(x, 0, fields.get((log, 0))); put(log, 0, x)

README.md gives this worst case for when "the only way into a large cyclic structure keeps moving",
and the review above saw it for a root that jumps. Here r0 always holds the page, so a user has no
reason to expect it. Small changes decide it: with the body two levels higher, the second trace
takes 0.9 s. Of 240 random trees with about a million events, most took under 0.3 s, and six were
stopped at 10 s.

### For the owner to decide
- **A trace whose lines end in CR alone can be accepted with its events ignored.** It's read as one
  line, so all that follows the first `#` is a comment. This reports 0 events, and exits with 0:
  `printf '# run\ralloc 1 8 r0\ralloc 2 8 r0\r' | tmp/main`.
