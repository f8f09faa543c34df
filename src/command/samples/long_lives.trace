alloc 1 1 r0 # small
alloc 2 1 r1 # small
store 1 0 2
alloc 3 1 r1 # small
store 2 0 3
alloc 4 9000000000000000000 r1 # huge
root r0 null # drop
