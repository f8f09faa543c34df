# Notes

## Open questions
- SPEC.md gives no trace format, so README.md defines one. Is there an existing one to match?
- Do "the single stores that killed the most bytes" include changes to roots? The report ranks the
  two apart, so that it answers either reading.
- Is it a use of a dead object to allocate its number again? Here it isn't: the number names a new
  object, since real traces name objects by their addresses.
- Will real traces move the only root of a large cyclic structure far in one event? Each such move
  may search the whole structure, so the time is quadratic (README.md, "Speed"). The search is what
  keeps rule 4 exact. The alternative is an option that checks uses only at collections, which would
  miss a dead object that's brought back before the next one.
- Should `--annotate FILE > FILE` be refused? Today it saves the annotated trace and exits with 0,
  and the report is lost.
- Should Ctrl-C remove the unfinished `--annotate` file? Today FILE is left as it was, but a hidden
  `.FILE.*.saving~` stays beside it until FILE is next saved.

## Rules that must always hold
1. An object dies at the first event after which no root leads to it, just as tracing after every
   event would find.
2. How often the command collects changes nothing that it writes.
3. Objects that all reach one another die at the same event.
4. A trace is rejected at the first line that uses a dead object, even if no collection has noticed
   the death yet. A trace that uses only live objects is never rejected for that.
5. Every object is counted once: it dies once, or it's still reachable at the end.
6. Memory follows the live heap, and not the length of the trace.

## Other rules that a user would notice
- A rejected trace has no report, and leaves the `--annotate` file as it was. With `--annotate -`,
  every line before the rejected one is printed, with its deaths.
- The message for a dead object is the same as for one that was never allocated. Telling them apart
  would mean remembering every object (rule 6), or depend on the last collection (rule 2).
- An event's `# dead:` comments in the input are dropped, and worked out again. Such a comment has
  only numbers and blanks, up to the next `#` or the end of the line. Other comments are kept.
- The annotated trace ends each line with LF, whatever the input used.
- A TRACE file is read up to the size that it had when it was opened. If it shrinks before that's
  been read, the command fails with exit code 2. One that gives its size as 0, as the kernel's
  files do, is read to its end like a pipe.
- `--annotate` refuses to name the file that the trace is read from, as TRACE or by `< FILE`.
- Of two events that killed as many bytes, the earlier ranks higher.
