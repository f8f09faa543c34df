alloc 1 16 r0 # Main:1
alloc 2 48 r1 # Session:7
store 1 0 2 # Main:2
alloc 3 24 r1 # Buffer:3
root r1 null # Main:3
alloc 3 48 r1 # Session:7
store 2 0 3 # Session:9
store 3 0 2 # Session:10
alloc 4 24 r1 # Buffer:3
store 1 0 null # Logout:4
alloc 5 24 r2 # Buffer:3
root r2 null # Main:3
alloc 6 16 r2 # Buffer:3
