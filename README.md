# merlin

merlin finds the exact moment at which each object in a program's heap died. It's for people who
tune garbage collectors, and need to know when objects really become unreachable, which is usually
long before anything frees them.

You give it a *trace*, which is a text file of a program's allocations, stores and root changes.
Each of those is an *event*. A *root* is a place outside the heap that holds an object, such as a
local variable, and an object dies at the first event after which no root leads to it. merlin prints
a report of how long objects lived, and of the single events that killed the most bytes. It can also
copy the trace with each death written in, try sizes for a collector's young generation, and add up
the bytes by source location.

Its main steps are proved one at a time, including the one that finds the dead objects. No proof
goes all the way from the trace to the output, so the death times themselves are only tested,
against a slow model. [What's proved and what's tested](#whats-proved-and-whats-tested) has the
details.

## Getting started

Build it from this folder, with `stet build -o tmp/merlin`. In the examples, a line that begins with
`$` is a command to run here, and the lines after it are what it prints.

This small trace builds a cache, object 1, and then clears it:

    $ cat examples/cache.trace
    # A cache with two entries that refer to each other.
    alloc 1 16 r0
    alloc 2 4096 r1
    store 1 0 2
    alloc 3 512 r1
    store 2 0 3
    store 3 0 2
    alloc 4 24 r1
    alloc 5 24 r1
    store 1 0 null  # cache.clear()

`alloc 2 4096 r1` makes object 2, of 4,096 bytes, and puts it in the root r1. `store 1 0 2` points
field 0 of object 1 at it. To get the report, name the trace, or give it on standard input:

    $ tmp/merlin examples/cache.trace
    9 events: 5 allocations, 4 stores, 0 root changes

                      objects  bytes
    allocated               5  4,672
    died                    3  4,632
    alive at the end        2     40

    Lifetimes in events
    from  to  objects  bytes  so far
       1   1        1     24   33.3%  ###############
       2   3        0      0   33.3%
       4   7        2  4,608  100.0%  ##############################

    Lifetimes in bytes allocated
    from     to  objects  bytes  so far
      16     31        1     24   33.3%  ##############################
      32     63        1    512   66.6%  ##############################
      64    127        0      0   66.6%
     128    255        0      0   66.6%
     256    511        0      0   66.6%
     512  1,023        1  4,096  100.0%  ##############################

    Stores that killed the most bytes
    line  objects  bytes  event
      10        2  4,608  store 1 0 null # cache.clear()

    Root changes that killed the most bytes
    line  objects  bytes  event
       9        1     24  alloc 5 24 r1

### Reading the report

- **The totals** count the events, and say how many objects and bytes were allocated, died, and were
  still alive at the end. The objects that were still alive aren't in the histograms or lists below.
- **The two histograms** measure each dead object's lifetime, up to and including the event that
  killed it. The first counts the events after its allocation, and the second counts the bytes that
  those events allocated. A row has the `objects` whose lifetimes are between `from` and `to`, and
  their `bytes`. `so far` is the share of the dead objects in that row or above it, and the bar
  compares the rows' objects. Here object 4 lived for one event, and objects 2 and 3 for four to
  seven.
- **The stores that killed the most bytes** come with their lines and their comments, so the
  *tracer* that writes the trace can put a source location there. Here the store on line 10 cut off
  both of the cache's entries. They refer to each other, so they died together.
- **The root changes that killed the most bytes** include any allocation that killed something by
  replacing what a root held. Here line 9 put object 5 in r1, which was all that held object 4.

### Seeing each death

The *annotated trace* has the same lines as the trace, and `# dead:` after each event that killed
something, with those objects oldest first. It's a valid trace too, and its old annotations are
dropped and worked out again when it's read. `-a -` prints it in place of the report:

    $ tmp/merlin examples/cache.trace -a -
    # A cache with two entries that refer to each other.
    alloc 1 16 r0
    alloc 2 4096 r1
    store 1 0 2
    alloc 3 512 r1
    store 2 0 3
    store 3 0 2
    alloc 4 24 r1
    alloc 5 24 r1 # dead: 4
    store 1 0 null  # cache.clear() # dead: 2 3

`-a FILE` saves it, and prints the report as well:

    $ tmp/merlin examples/cache.trace -a tmp/cache.deaths > tmp/cache.report
    $ grep dead: tmp/cache.deaths
    alloc 5 24 r1 # dead: 4
    store 1 0 null  # cache.clear() # dead: 2 3

Never redirect the output onto the trace, which can destroy it (see [Saving](#saving)).

### Options and exit codes

| Option | What it does |
|-|-|
| `-a FILE` or `--annotate FILE` | It saves the annotated trace, or with `-`, prints only that. |
| `--top N` | It sets how many stores, root changes and sites are listed, which is 10 by default. |
| `--nursery SIZE` | It adds a table of what a nursery would have done ([Sizing a nursery](#sizing-a-nursery)). |
| `--sites` | It adds up the events by their comments ([Reporting by site](#reporting-by-site)). |
| `--every N` | It looks for dead objects after every N lines. |

Each look for dead objects is called a *collection*. By default there's one after about each 256 KB
of the trace. `--every` changes the time and the memory that a run takes, and never its output. With
an N below 256, the command uses only one core.

The exit code is 0 for success, 1 if the trace is rejected, and 2 for a wrong option or a file that
can't be read or written.

## Writing a trace

Each line has at most one event.

| Line | Event |
|-|-|
| `alloc OBJECT BYTES ROOT` | It makes an object whose fields are null, and puts it in a root in place of what was there. |
| `store OBJECT FIELD TARGET` | It points one of an object's fields at the target. |
| `root ROOT TARGET` | It points a root at the target. |

Objects and fields are decimal numbers of up to 64 bits, such as addresses and offsets. A root is an
`r` and such a number, and a target is an object or `null`. A `#` starts a comment.

The trace is rejected at the first line that's malformed, uses an object that isn't alive, allocates
a live object's number, or takes the bytes allocated past 2^63 - 1. A dead object's number is free
to be allocated again.

A use of a dead object is rejected with the line that killed it, which is the one that lists it in
the annotated trace. A tracer that missed a root usually went wrong near there.

    $ printf 'alloc 1 8 r0\nalloc 2 8 r0\nstore 2 0 1\n' | tmp/merlin
    merlin: line 3: object 1 died at line 2

If the number was allocated more than once, that's its latest death. If neither of a store's objects
is alive, the message is about the one that's stored into. There's no line to give for a number that
was never allocated, or for a very old death in a pipe (see [Files and pipes](#files-and-pipes)):

    $ printf 'alloc 1 8 r0\nstore 1 0 2\n' | tmp/merlin
    merlin: line 2: object 2 is dead, or was never allocated

## Sizing a nursery

A *nursery* is the space where a generational collector puts new objects. When it's full, the
collector *promotes* the live ones to the old generation, and the less it has to promote the better.

`--nursery SIZE` adds a table of what a nursery of that size would have done. SIZE is from 1 to
2^63 - 1 bytes, in decimal, and may end in K, M or G, which are powers of 1,024. Repeat the option
to try several sizes in one pass. Each has a row, in the order given, and doesn't affect the others.
The table comes after the usual report, which `sed` leaves out here:

    $ tmp/merlin examples/sessions.trace --nursery 64 --nursery 1K | sed -n '/^Nurseries/,$p'
    Nurseries, in bytes
     size  collections  died young  promoted  too large  still young  worst  survival
       64            2          64        64          0           32     64     50.0%
    1,024            0         112         0          0           48      0      0.0%

So a nursery of 64 bytes was collected twice, and half of the bytes that left it were promoted. One
of 1,024 bytes never filled up.

Each allocation takes room in the nursery, which only a collection frees. If an object doesn't fit
in what's left, the nursery is first collected: its objects that are alive just before that event
are promoted, and it's empty again. Nothing is collected at the end. These collections have nothing
to do with the command's own, which `--every` sets.

| Column | What it gives |
|-|-|
| `collections` | How many times the nursery was collected |
| `died young` | The bytes that died while they were in the nursery |
| `promoted` | The bytes that a collection found alive in it |
| `too large` | The bytes of objects larger than SIZE, which bypass it and cause no collection |
| `still young` | The bytes that are alive in it at the end |
| `worst` | The most bytes that one collection promoted, or 0 |
| `survival` | promoted ÷ (promoted + died young), rounded down, or `-` if both are 0 |

A real nursery may promote more, since dead old objects can hold young ones. A real collector treats
the old generation as alive until it collects that too.

## Reporting by site

`--sites` adds up the events by their comments, where a tracer can put a source location. An event's
site is all the text after its first `#`, without any old annotations. It's trimmed, and each run of
blanks becomes one space. If nothing is left, the site is `(none)`.

    $ tmp/merlin examples/sessions.trace --sites --nursery 64 | sed -n '/^Sites/,$p'
    Sites that allocated the most bytes
    objects  bytes  alive  mean life  site
          3     96     32          0  Buffer.new
          1     48      0         64  Session.open
          1     16     16          -  Server.start

    Sites that killed the most bytes
    events  objects  bytes  site
         2        2     64  Request.end
         1        1     48  Server.logout

    Sites that had the most bytes promoted from a nursery of 64
    promoted  survival  site
          48    100.0%  Session.open
          16    100.0%  Server.start

- **Sites that allocated the most bytes** has each site's `objects` and `bytes`, and the bytes that
  are `alive` at the end. `mean life` is the mean of its dead objects' lifetimes in bytes allocated,
  rounded down, or `-` if none died.
- **Sites that killed the most bytes** has each site's `events` of any kind that killed something,
  and the `objects` and `bytes` that they killed.
- **Sites that had the most bytes promoted** is there with `--nursery` too, for the first size
  given. It has the bytes `promoted` and the `survival` of the objects that each site allocated.

A table leaves out the sites that did nothing of its kind. The most bytes come first, ties are in
the byte order of their sites, and `--top` limits each table. Memory grows with the number of
different sites, so keep counters and times out of the comments.

## The finer points

### Line ends and the byte order mark

A byte order mark at the start of a trace is dropped, and isn't copied to the annotated trace.

A line ends with LF or CR LF, and a CR alone doesn't end one. So that no event can hide in a
comment, a line is malformed if its comment has a CR with anything after it but spaces, tabs and
CRs. That goes for a line with no event too. An event's old `# dead:` annotations are dropped first.

A last line without LF is taken as whole, since nothing shows whether it was cut. So if a tracer
crashed or is still writing, that line can give a wrong death: `root r1 12` that has lost its last
digit is `root r1 1`, which may kill 12. To drop such a line, keep only those that end in LF:

    $ printf 'alloc 1 8 r0\nalloc 12 8 r1\nroot r1 1' > tmp/cut.trace
    $ head -n "$(wc -l < tmp/cut.trace)" tmp/cut.trace | tmp/merlin -a -
    alloc 1 8 r0
    alloc 12 8 r1

### Files and pipes

When a trace uses a dead object, a file is read again to find the death, however long ago it was. If
that fails, or the file has changed so that it's no longer rejected there for that object, no line
is given.

A pipe can't be read again, and no temporary copy is made. The command keeps a log of the latest
deaths instead, so a death is only named if fewer than 250,000 objects have died on later lines. For
an older one, save the trace to a file first.

The second reading is for a file that's named as the command's TRACE, or given by a plain `< FILE`.
These files are read once, in order, just as a pipe is:
- A standard input that isn't at its file's start, as in `{ read -r header; tmp/merlin; } < FILE`.
  The trace is the rest of the file, and its lines are counted from there.
- A standard input that's open for writing too, as by `<> FILE` or Python's `TemporaryFile()`.
- A file that gives its size as 0, as the kernel's files do.

With those you lose two things. An old death isn't named, as above. And a change of size isn't
noticed: the trace ends wherever the file then does, so one that shrinks during the run can give
exit code 0, with the results for a part of it. Any other file is read up to the size that it had at
the start, and gives exit code 2 if it shrinks before that's been read. To get both back, give the
file as TRACE, or first save the rest of it with `cat > rest.trace`.

### Saving

`--annotate` can't name the trace's own file, by any name. That's a wrong option, even if the file
is standard input. To tell, the command may look at /dev/stdin.

That rule doesn't cover standard output, which the command doesn't examine. So a shell's redirection
onto the trace can destroy it. If the trace is T, `> T` empties it before the command starts, and
`1<> T` lets the command write over it.

There are two more things to know about the annotated file:
- Don't send the report to the same file. `-a FILE > FILE` saves the annotated trace and exits with
  0, and the report is lost.
- A run that's stopped, as by Ctrl-C, leaves FILE as it was. But a hidden `.FILE.*.saving~` stays
  beside it, with all that had been written, until FILE is next saved.

## How it works

Tracing the heap from its roots after every event would find each death, but far too slowly. The
Merlin method gets the same answers from occasional collections. Whenever an object loses a
reference, it gets a *stamp*, which is a note of that event. A collection finds the dead objects and
pushes their stamps along their references, latest first. The latest stamp that reaches a dead
object is the event that killed it (src/merlin.stet).

The trace is taken a *window* at a time. A window is a run of whole lines, with a collection after
it. Each goes through these stages (src/batch.stet), and four *workers*, on a core each, deal with
different windows at once (src/pipeline.stet).

| Stage | What it does | In src/ |
|-|-|-|
| read | Cuts the input into runs of whole lines | source, cutter |
| scan | Reads the usual lines with vector code, and the rest with a plain parser | scanner, trace |
| resolve | Finds the object that each number stands for | names, id_table |
| replay | Applies the events to a heap, stamps objects, and finds the dead | tracker, heap, sweep |
| release | Frees the dead objects' numbers and places | names |
| settle | Dates each death, and adds it to the report | ledger, origins, merlin, report, killers, tuning, nursery, sites, death_log |
| annotate | Adds the deaths to the lines | annotation |
| write | Prints or saves those lines, or reports a rejected one | runner, early_sync |

A collection doesn't trace the live heap. It *sweeps* instead: it works outward from the objects
that may have lost their last path from a root, and puts back any that turn out to have another
(src/sweep.stet).

Stamps can't catch a trace that brings a dead object back before the next collection. So a use of an
object that isn't surely alive makes the command sweep first. If sweeps keep putting back a large
structure, it changes to a *forest of paths*, and collects less often. The forest gives each object
a parent that refers to it, so that following the parents up to a root shows that the object is
alive, with no sweep (src/liveness.stet).

## Speed

These times are for four cores. The server trace is what `python3 test/server.py 20000000` prints:
664 MB, with a million live objects.

| Trace | Events | Time | Memory |
|-|-|-|-|
| The server, for the report alone | 20 million | 0.6 s | 91 MB |
| The server, with the annotated trace saved | 20 million | 0.9 s | 97 MB |
| Lists, queues, caches and trees (test/shapes.py) | 2 to 4 million | 0.07 to 0.6 s | 24 to 136 MB |
| Random graphs (test/shapes.py) | 1.3 million | 1.3 to 2.5 s | 80 MB |
| Edits to a document tree (test/documents.py) | 1.5 to 3.6 million | 0.06 to 2 s | 30 to 240 MB |
| A heap of a few objects | 90 million | 3.5 s | 27 MB |
| examples/cache.trace | 9 | 3 ms | 3 MB |

On one core, the server's report takes 1.5 s.

On four cores, one `--nursery` adds little to the server's time, and a hundred make it about three
times as long. `--sites` doubles it, and takes 4 bytes for each live object and some 230 for each
site with a short name. With either, an event that kills many objects at once also needs about 50
bytes for each.

Finding a death in a file is a second reading, on one core, so a use of a dead object at the end of
the server trace is rejected in 2.7 s. From a pipe there's no second reading, and every trace pays
for the log of deaths instead: up to an eighth more time, about 6 MB, and about 30 bytes for each
object of an event that kills many at once.

### What's slow or large

Editing a tree that one root holds is quick, at any depth and beside other structures, as long as
each edit only uses objects that are near it or in roots. That's measured, and isn't guaranteed.
These cost more, though the output is the same:

- **The only way into a large cyclic structure keeps moving.** Each move needs a search, as in the
  random graphs, and at worst of the whole heap. A doubly linked list's only root that jumped from
  end to end took 1.4 ms a jump for 10,000 objects. A tree with parent pointers is such a structure
  too, and with 100,000 objects a jump took 0.2 to 0.4 ms.
- **A long doubly linked list is cut in two, and used at the cut before it's joined.** That happens
  if a trace clears a row's links before it joins the row's neighbors, and no root holds those. One
  of them can then only be reached from the far end, which took 2.7 ms an edit in lists of 30,000.
  It's quick if the neighbors are joined first, or are held in roots.
- **A large structure is reached through objects that are newer than it is.** Examples are a list or
  a log that grows at its head, and a tree whose nodes are moved or inserted before older ones.
  These can need the forest of paths, and then every live object takes some 400 bytes, which is
  about four times the server's. A list of a million objects took 380 MB and 0.9 s.
- **`--every` is small, for a trace that needs the forest.** Each collection can then take time in
  proportion to the whole heap. With `--every 1000`, that list took 55 s, and a document beside a
  growing log took 14 s in place of 0.8 s. Leave the option out.

## What's proved and what's tested

The proofs cover one stage at a time, and no proof goes from the trace to the output. So it's only
tested that each death time is the one that tracing would find. Three gaps apply to all of the rules
below:
- It's only tested that each stage is given the right things: every event, birth and death, once and
  in order, with the right object, size and line.
- All that's printed is only tested, including the line and the object that a rejection names.
- The rules hold if the code finishes. It isn't proved that the program ends, or that it can't crash
  after the lines have been read.

### Proved

Reading lines, by the vector scanner and the plain parser (src/trace.stet, src/scanner.stet,
src/window.stet):
- No line can crash the scanner or the plain parser. That assumes that a window has at most 2^30
  lines. Windows are cut at that size, which isn't proved.
- The plain parser returns an event for exactly the lines that spell one in the format above. It
  accepts no line, with or without an event, whose comment has text after a CR.
- The scanner reads a line as the same event that the plain parser would, and passes on no line that
  still has a CR or an old annotation. Removing those is only tested.

Finding the dead (src/sweep.stet, src/usual_steps.stet, src/tracker.stet):
- A collection keeps exactly the objects that a root leads to. It lists each of the others once,
  with what that object referred to.
- An event sets its field or root, leaves every other reference alone, and stamps the object that
  was there.
- An event that uses only live objects brings no dead one back. It kills exactly those that the
  stamped object leads to and no root does.
- Objects that reach one another are alive or dead together.
- An event is refused exactly when it uses a dead object, or allocates a live one's number. This is
  only tested while the forest of paths is in use (see "How it works"), which an ordinary trace can
  cause, such as a long list that grows at its head, or edits to a document tree. Finding the object
  that a number stands for is only tested too, and so is the limit on bytes.

Dating them (src/merlin.stet, src/origins.stet):
- Each dead object gets one stamp: the latest that leads to it through dead objects. So the members
  of a dead cycle get the same one. Merlin's argument says that this stamp's event killed it. That
  step, and turning a stamp into a time, are only tested.
- An object's size and birth read back as they were recorded, however large they are.
- A histogram counts an object and its bytes in the one row whose range has its lifetime. Working
  out the lifetime is only tested.

Nurseries and sites (src/nursery.stet, src/sites.stet, src/tuning.stet):
- A nursery's bytes that died young, were promoted, were too large or are still young add up to the
  bytes allocated.
- Those four, its collections and its `worst` are the same as for a simple nursery that lists its
  live objects, and promotes them at each collection.
- Over all sites, the objects and bytes allocated, the dead bytes, and the objects and bytes killed
  add up to the totals. The promoted bytes add up to the first nursery's.
- Only those sums are proved of the sites, so each site's own row is only tested. So are `survival`,
  reading SIZE, and choosing and ordering the rows.

Saying where an object died (src/death_log.stet, src/second_reading.stet):
- Asked about a number, the log of deaths gives that number's latest death or nothing.
- It gives nothing only if the number never died, or its death is forgotten. A death is forgotten
  just when a set count of objects have died on later lines. That the count for a pipe is 250,000 is
  only tested.
- Reading a file again can't change which line is rejected, or for which object. That it finds the
  death, and the right one, is only tested. If the file is rewritten during the run, the death's
  line may come from the new text.

Sharing the work (src/pipeline.stet):
- Each stage but scan and annotate is given the windows in order, and always on the same worker. At
  most ten windows are under way.

### Checked as it runs

It stops with a panic if any of these is false:
- A new object gets a place that's free, and nothing is stored in null.
- No object dies twice, and some stamp leads to every dead one.
- No more bytes die in a nursery than are alive in it, in all or for one site.
- Deaths reach the log in order of their lines.
- Indexes and sums after the scan are in range, unless the compiler can tell that they are.
- The heap holds at most 2^32 objects or references at once, which would take tens of gigabytes at
  the least.

### Only tested

- The annotated trace and every row of the report match a model that traces after every event, at
  several intervals, and on one core or several. That's tried on random traces of up to 1,024
  events, with ids of every length and sizes up to 2^39 bytes.
- The tables of nurseries and sites match a model that traces the heap at each of a nursery's
  collections, on random traces, at several intervals and for the annotated copy. For a server trace
  of a million events, they match the annotated trace's deaths and add up to the report's totals
  (test/tuning.py).
- Death times, and which objects can be used, also match the model with the forest of paths in use,
  on a heap of 1,400 objects, and on every three events that can follow a small ring.
- A misuse in a random trace is rejected at its line, and the lines before it are annotated.
- The death in a message is the model's, for each kind of use in random traces, from a file and from
  a pipe. With 249,999 later deaths the built program names it from both, and with 250,000 only from
  a file, at four intervals (test/old_deaths.py).
- A file on standard input is read like a pipe just when it's been partly read or is open for
  writing. That's tried with an old death, and with a file that shrinks or grows
  (test/old_deaths.py and test/resizing.py).
- Memory doesn't grow with the length of the trace. The test counts the items in the stages'
  containers, over twelve traces with a small heap, with and without nurseries, sites and a log of
  deaths (src/memory.tests). A new container has to be added to those counts by hand. The sizes
  under "Speed" were measured by hand.
- An object whose fields are cleared gives back their room. How much room a Map keeps can't be seen,
  so the test estimates that.
- Old annotations are dropped and other comments are kept, in any order on a line.
- A trace with some lines that end in CR alone is rejected, or has all of its events counted.
- An accepted trace's annotated copy is accepted, with the same deaths.
- A TRACE file that grows is read to its first size, and one that shrinks fails.
- The built program gets every death right in ten traces of about a million events, and rejects
  each when a use of a dead object is added (test/scale.py).
- It gets every death right in 19 large document trees, each within 15 s of processor time. They
  differ in depth, links, edits and the structures beside them (test/documents.py).
- Its output for three server traces of a million events is the same at four intervals.
- The ranking matches a sort.
- The annotated file is saved whole or not at all. It isn't saved over the trace, under any name,
  whether that's TRACE or standard input, and however that was opened (test/overwriting.py).

## Changing it

NOTES.md has the rules that must always hold. A change has to pass `stet prove --thorough`, and then
`stet test --thorough --scripts`. A new test goes in one of these places:

- A module's own tests are beside it, in a .tests file of the same name. src/analyzer.tests compares
  all the stages together with the slow models, which are in src/model*.tests.
- The tests in src/command/ run the whole command on a simulated machine, with a file for each
  subject. Their long traces and reports are in src/command/samples/.
- The scripts in test/ run the built program, for what a simulation can't show. The Python ones run
  it through test/harness.py, and test/server.py and test/shapes.py make their large traces.

| Script | What it checks |
|-|-|
| run.sh | Exit codes, and use from a shell's pipes |
| readme.py | The examples on this page |
| overwriting.py | The refusal to save over the trace |
| old_deaths.py | Which old deaths are named, from files and pipes |
| resizing.py | A file on standard input that shrinks or grows |
| scale.py | Deaths in large traces of many shapes |
| documents.py | Speed and deaths in large document trees |
| tuning.py | Nurseries and sites in a large trace |
