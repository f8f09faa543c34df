0 events: 0 allocations, 0 stores, 0 root changes

                  objects  bytes
allocated               0      0
died                    0      0
alive at the end        0      0

Lifetimes in events: nothing died

Lifetimes in bytes allocated: nothing died

Stores that killed the most bytes: none

Root changes that killed the most bytes: none

Nurseries, in bytes
     size  collections  died young  promoted  too large  still young  worst  survival
4,194,304            0           0         0          0            0      0         -

Sites that allocated the most bytes: none

Sites that killed the most bytes: none

Sites that had the most bytes promoted from a nursery of 4,194,304: none
