7 events: 4 allocations, 2 stores, 1 root change

                  objects                      bytes
allocated               4  9,000,000,000,000,000,003
died                    3                          3
alive at the end        1  9,000,000,000,000,000,000

Lifetimes in events
from  to  objects  bytes  so far
   2   3        1      1   33.3%  ###############
   4   7        2      2  100.0%  ##############################

Lifetimes in bytes allocated
                     from                         to  objects  bytes  so far
4,611,686,018,427,387,904  9,223,372,036,854,775,807        3      3  100.0%  ##############################

Stores that killed the most bytes: none

Root changes that killed the most bytes
line  objects  bytes  event
   7        3      3  root r0 null # drop

Nurseries, in bytes
         size  collections  died young  promoted                  too large  still young  worst  survival
2,147,483,648            0           3         0  9,000,000,000,000,000,000            0      0      0.0%

Sites that allocated the most bytes
objects                      bytes                      alive                  mean life  site
      1  9,000,000,000,000,000,000  9,000,000,000,000,000,000                          -  huge
      3                          3                          0  9,000,000,000,000,000,001  small

Sites that killed the most bytes
events  objects  bytes  site
     1        3      3  drop

Sites that had the most bytes promoted from a nursery of 2,147,483,648: none
