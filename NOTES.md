# Notes

## Open questions
None.

## Rules that must always hold
1. An object dies at the first event after which no root leads to it, just as tracing after every
   event would find.
2. How often the command collects changes nothing that it writes.
3. Objects that all reach one another die at the same event.
4. A trace is rejected at the first line that uses a dead object, even if no collection has noticed
   the death yet. A trace that uses only live objects is never rejected for that.
5. Every object is counted once: it dies once, or it's still reachable at the end.
6. Memory follows the live heap, and not the length of the trace. With `--sites`, it may also grow
   with the number of different sites.
7. For each `--nursery` size, every allocated byte is in exactly one of four classes: died young,
   promoted, too large or still young. The bytes promoted are just those that tracing the heap at
   each of that nursery's collections would find alive in it.
8. With every site listed, the site tables add up to the report's totals and to the first nursery's
   promoted bytes.
9. The tables of nurseries and sites are the same for a trace and its annotated copy, and by rule 2,
   for any `--every`.
10. When a message says where an object died, that's exactly the line of the latest death of an
    object with that number.
11. `--annotate` never replaces the file that the trace is read from, however it was opened.
12. The annotated copy of an accepted trace is accepted too, with the same deaths.

## Other rules that a user would notice
- A rejected trace has no report, and leaves the `--annotate` file as it was. With `--annotate -`,
  every line before the rejected one is printed, with its deaths.
- Three kinds of file are read like a pipe: a standard input that isn't at its file's start, one
  that's open for writing too, and any file that gives its size as 0, as the kernel's files do. They
  lose the next two rules: an old death isn't named, and they're read to wherever they end, so one
  that shrinks can give exit code 0.
- With any other file, as TRACE or by `< FILE`, a use of a dead object is rejected with the line
  that killed it, however long ago. The file is read again to find that line. If that fails, or
  isn't rejected for the same object at the same line, the message is as for a number that was never
  allocated.
- Such a file is read up to the size that it had when it was opened. If it shrinks before that's
  been read, the command fails with exit code 2.
- From a pipe, or a file that's read like one, a death's line is given only if fewer than 250,000
  objects have died on later lines (rule 6), whatever `--every` is (rule 2). No temporary file is
  used to name the older ones.
- An event's `# dead:` comments in the input are dropped, and worked out again. Such a comment has
  only numbers and blanks, up to the next `#` or the end of the line. Other comments are kept.
- A line that has text after a CR in its comment gets the message about that, whatever else is wrong
  with it. A CR before the comment is a blank.
- The annotated trace ends each line with LF, whatever the input used.
- Of two events that killed as many bytes, the earlier ranks higher.
- An object of 0 bytes fits in a full nursery. A size that's given twice has two rows.
- Sites are told apart by their bytes, so two that differ only in control characters, or in bytes
  that aren't UTF-8, have a row each, though they may look alike. A comment that says `(none)` is
  the same site as no comment.
