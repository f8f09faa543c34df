alloc 1 40 r0
alloc 2 30 r1
alloc 3 30 r1
alloc 4 50 r1
alloc 5 200 r2
store 1 0 4
alloc 6 20 r1
root r1 null
alloc 7 10 r1
