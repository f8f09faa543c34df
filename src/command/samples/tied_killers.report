9 events: 4 allocations, 3 stores, 2 root changes

                  objects  bytes
allocated               4     80
died                    4     80
alive at the end        0      0

Lifetimes in events
from  to  objects  bytes  so far
   1   1        1      8   25.0%  ###############
   2   3        2     64   75.0%  ##############################
   4   7        1      8  100.0%  ###############

Lifetimes in bytes allocated
from   to  objects  bytes  so far
   0    0        2     40   50.0%  ##############################
   1    1        0      0   50.0%
   2    3        0      0   50.0%
   4    7        0      0   50.0%
   8   15        0      0   50.0%
  16   31        0      0   50.0%
  32   63        1     32   75.0%  ###############
  64  127        1      8  100.0%  ###############

Stores that killed the most bytes
line  objects  bytes  event
   5        1     32  store 1 0 3

Root changes that killed the most bytes
line  objects  bytes  event
   8        1      8  alloc 4 8 r0
