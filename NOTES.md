# Notes

## Open questions
None.

## Rules that must always hold
1. An object dies at the first event after which no root leads to it, just as tracing after every
   event would find. So objects that all reach one another die at the same event.
2. How often the command collects changes nothing that it writes. Nor does annotating a trace change
   its results: the copy of an accepted trace is accepted too, with the same deaths and the same
   tables of nurseries and sites.
3. A trace is rejected at the first line that uses a dead object, even if no collection has noticed
   the death yet. A trace that uses only live objects is never rejected for that.
4. When a message says where an object died, that's exactly the line of the latest death of an
   object with that number.
5. Everything is counted once. An object dies once, or it's still reachable at the end. For each
   `--nursery` size, a byte died young, was promoted, was too large or is still young. With every
   site listed, the site tables add up to the report's totals and to the first nursery's promoted
   bytes.
6. The bytes that a nursery promotes are just those that tracing the heap at each of its collections
   would find alive in it.
7. Memory follows the live heap, and not the length of the trace. With `--sites`, it may also grow
   with the number of different sites.
8. `--annotate` never replaces the file that the trace is read from, however it was opened.

## Other rules that a user would notice
- A rejected trace has no report, and leaves the `--annotate` file as it was. With `--annotate -`,
  every line before the rejected one is printed, with its deaths.
- An old annotation is a `# dead:` comment on an event, with only numbers and blanks up to the next
  `#` or the end of the line. Other comments are kept.
- A line that has text after a CR in its comment gets the message about that, whatever else is wrong
  with it. A CR before the comment is a blank.
- The annotated trace ends each line with LF, whatever the input used.
- Of two events that killed as many bytes, the earlier ranks higher.
- An object of 0 bytes fits in a full nursery. A size that's given twice has two rows.
- Sites are told apart by their bytes, so two that differ only in control characters, or in bytes
  that aren't UTF-8, have a row each, though they may look alike. A comment that says `(none)` is
  the same site as no comment.
