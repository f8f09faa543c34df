alloc 1 10 r0 # A
alloc 2 0 r1 # (none)
alloc 3 0 r1
alloc 4 1 r0 # A
