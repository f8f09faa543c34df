4 events: 4 allocations, 0 stores, 0 root changes

                  objects  bytes
allocated               4     11
died                    2     10
alive at the end        2      1

Lifetimes in events
from  to  objects  bytes  so far
   1   1        1      0   50.0%  ##############################
   2   3        1     10  100.0%  ##############################

Lifetimes in bytes allocated
from  to  objects  bytes  so far
   0   0        1      0   50.0%  ##############################
   1   1        1     10  100.0%  ##############################

Stores that killed the most bytes: none

Root changes that killed the most bytes
line  objects  bytes  event
   4        1     10  alloc 4 1 r0 # A
   3        1      0  alloc 3 0 r1

Nurseries, in bytes
size  collections  died young  promoted  too large  still young  worst  survival
  10            1           0        10          0            1     10    100.0%
  10            1           0        10          0            1     10    100.0%

Sites that allocated the most bytes
objects  bytes  alive  mean life  site
      2     11      1          1  A
      2      0      0          0  (none)

Sites that killed the most bytes
events  objects  bytes  site
     1        1     10  A
     1        1      0  (none)

Sites that had the most bytes promoted from a nursery of 10
promoted  survival  site
      10    100.0%  A
