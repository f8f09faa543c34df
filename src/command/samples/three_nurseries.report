9 events: 7 allocations, 1 store, 1 root change

                  objects  bytes
allocated               7    380
died                    3     80
alive at the end        4    300

Lifetimes in events
from  to  objects  bytes  so far
   1   1        3     80  100.0%  ##############################

Lifetimes in bytes allocated
from  to  objects  bytes  so far
   0   0        1     20   33.3%  ##############################
   1   1        0      0   33.3%
   2   3        0      0   33.3%
   4   7        0      0   33.3%
   8  15        0      0   33.3%
  16  31        1     30   66.6%  ##############################
  32  63        1     30  100.0%  ##############################

Stores that killed the most bytes: none

Root changes that killed the most bytes
line  objects  bytes  event
   3        1     30  alloc 3 30 r1
   4        1     30  alloc 4 50 r1
   8        1     20  root r1 null

Nurseries, in bytes
 size  collections  died young  promoted  too large  still young  worst  survival
  100            1          50        70        200           60     70     58.3%
1,024            0          80         0          0          300      0      0.0%
   40            3          50        70        250           10     40     58.3%
