alloc 1 8 r0
alloc 2 32 r1
store 1 0 2
alloc 3 32 r1
store 1 0 3
root r1 null
store 1 0 null # second
alloc 4 8 r0
root r0 null
