# Reviews

## 2027-01-07, of b925df2

Two bugs, both when standard input is a file that's been partly read or is open for writing too. No
wrong death, report or rejected line was found.

### What was tried
- 6,375 random traces of up to 9,000 events, over half of them with a misuse, against a new model
  that traces after every event. The annotated trace, every row of the report and the message all
  matched, at three intervals, as TRACE, by `< FILE` and from a pipe. They had reused and 64-bit
  numbers, sizes from 0 to 2^40, CR LF, a byte-order mark and old annotations.
- A trace that's cut short, grown, replaced, removed or rewritten while it's read. Links, named
  pipes, a socket, a full disk, Ctrl-C, two runs saving one file, the command piped into itself, one
  to four cores, the largest options and a line of 100 MB.
- The time and memory of 22 shapes of heap, with up to 24 million events.

### Bugs

**1. `--annotate` can overwrite a trace that comes by `< FILE`, and lose part of it.**

    printf '# run 7\nalloc 1 8 r0\nalloc 2 8 r0\n' > T
    { read -r header; tmp/main -a T; } < T

It should exit with 2 and leave T alone, as `tmp/main -a T < T` does. NOTES.md says that
"`--annotate` refuses to name the file that the trace is read from, as TRACE or by `< FILE`". It
exits with 0 and replaces T, and the line `# run 7` is gone. `tmp/main -a T <> T` replaces T too.

**2. A file on standard input doesn't always get the line of an old death.**

    { echo '# run 7'; echo 'alloc 1 8 r0'; seq -f 'alloc %.0f 8 r0' 2 250002; echo 'root r1 1'; } > T
    { read -r header; tmp/main; } < T
    tmp/main <> T

These should say `line 250003: object 1 died at line 2` and `line 250004: object 1 died at line 3`.
README.md says that a file "as TRACE or by `< FILE`, is read again to find the death, however long
ago it was", and `tmp/main < T` does name it. Both say `object 1 is dead, or was never allocated`,
as for a pipe. So does a run whose standard input is Python's `tempfile.TemporaryFile()`.

### For the owner to decide
- **A pipe's old deaths aren't named,** though the ticket asks for any death. `cat T | tmp/main`,
  with bug 2's trace, gives no line. This is the open question in NOTES.md.
- **A trace that's cut in the middle of a line can give a wrong death with no warning,** since the
  last line needs no LF. After `alloc 1 8 r0` and `alloc 12 8 r1`, a `root r1 12` that has lost its
  last digit is accepted, and kills 12. A tracer that crashed or is still writing leaves such a file.
- **A file of bug 2's kind that shrinks while it's read gives exit code 0,** with the results for
  what was left. A TRACE, or a plain `< FILE`, fails with 2.
- **A file that's rewritten during the run can get a death's line from its new text.** With lines 2
  and 3 swapped after they'd been read, the message gave line 3 for a death at line 2.
- **A list that grows at its head is costly, though it has no cycle.** The trace repeats
  `alloc N 16 r1`, `store N 0 N-1` and `store 0 0 N`. A million objects take 360 MB, four times the
  server in README.md, and 8 million take 2.7 GB. With `--every 1000` the million take 48 s in place
  of 1 s. This trace also uses the forest of paths, whose answers aren't proved.
- **A root that jumps about a cyclic structure takes minutes,** as README.md warns. It was 2.2 ms a
  jump between the ends of a doubly linked list of 10,000, which makes 4 minutes for 100,000 lines.
- **`-a FILE > FILE` loses the report, and Ctrl-C leaves a hidden copy** (193 MB here), as README.md
  warns.
