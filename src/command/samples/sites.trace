# start
alloc 1 64 r0 # Cache#init
alloc 2 32 r1 #  new 	 Entry 
store 1 0 2 # Cache#put
alloc 3 32 r1 # new Entry # dead: 9
store 1 0 3 # Cache#put
alloc 4 8 r1 # dead: 7 # Log.java:5
alloc 5 9 r1 #
store 1 0 null # Cache#put
alloc 2 0 r1 # Log.java:5
root r1 null
