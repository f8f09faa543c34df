10 events: 6 allocations, 3 stores, 1 root change

                  objects  bytes
allocated               6    145
died                    5     81
alive at the end        1     64

Lifetimes in events
from  to  objects  bytes  so far
   1   1        2      8   40.0%  ##############################
   2   3        2     41   80.0%  ##############################
   4   7        1     32  100.0%  ###############

Lifetimes in bytes allocated
from  to  objects  bytes  so far
   0   0        2      9   40.0%  ##############################
   1   1        0      0   40.0%
   2   3        0      0   40.0%
   4   7        0      0   40.0%
   8  15        1      8   60.0%  ###############
  16  31        1     32   80.0%  ###############
  32  63        1     32  100.0%  ###############

Stores that killed the most bytes
line  objects  bytes  event
   6        1     32  store 1 0 3 # Cache#put
   9        1     32  store 1 0 null # Cache#put

Root changes that killed the most bytes
line  objects  bytes  event
  10        1      9  alloc 2 0 r1 # Log.java:5
   8        1      8  alloc 5 9 r1 #
  11        1      0  root r1 null

Sites that allocated the most bytes
objects  bytes  alive  mean life  site
      1     64     64          -  Cache#init
      2     64      0         24  new Entry
      1      9      0          0  (none)
      2      8      0          4  Log.java:5

Sites that killed the most bytes
events  objects  bytes  site
     2        2     64  Cache#put
     1        1      9  Log.java:5
     2        2      8  (none)
