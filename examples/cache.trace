# A cache with two entries that refer to each other.
alloc 1 16 r0
alloc 2 4096 r1
store 1 0 2
alloc 3 512 r1
store 2 0 3
store 3 0 2
alloc 4 24 r1
alloc 5 24 r1
store 1 0 null  # cache.clear()
