13 events: 7 allocations, 4 stores, 2 root changes

                  objects  bytes
allocated               7    200
died                    4    144
alive at the end        3     56

Lifetimes in events
from  to  objects  bytes  so far
   1   1        2     48   50.0%  ##############################
   2   3        0      0   50.0%
   4   7        1     48   75.0%  ###############
   8  15        1     48  100.0%  ###############

Lifetimes in bytes allocated
from   to  objects  bytes  so far
   0    0        2     48   50.0%  ##############################
   1    1        0      0   50.0%
   2    3        0      0   50.0%
   4    7        0      0   50.0%
   8   15        0      0   50.0%
  16   31        1     48   75.0%  ###############
  32   63        0      0   75.0%
  64  127        1     48  100.0%  ###############

Stores that killed the most bytes
line  objects  bytes  event
  10        2     96  store 1 0 null # Logout:4

Root changes that killed the most bytes
line  objects  bytes  event
   5        1     24  root r1 null # Main:3
  12        1     24  root r2 null # Main:3

Nurseries, in bytes
size  collections  died young  promoted  too large  still young  worst  survival
  96            2          96        88          0           16     64     47.8%
  64            3          48       112          0           40     64     70.0%

Sites that allocated the most bytes
objects  bytes  alive  mean life  site
      2     96      0         60  Session:7
      4     88     40          0  Buffer:3

Sites that killed the most bytes
events  objects  bytes  site
     1        2     96  Logout:4
     2        2     48  Main:3

Sites that had the most bytes promoted from a nursery of 96
promoted  survival  site
      48     50.0%  Session:7
      24     33.3%  Buffer:3
