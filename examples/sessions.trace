# A server that keeps a session for a while, and uses buffers briefly.
alloc 1 16 r0 # Server.start
alloc 2 48 r1 # Session.open
store 1 0 2 # Server.login
alloc 3 32 r1 # Buffer.new
root r1 null # Request.end
alloc 4 32 r1 # Buffer.new
root r1 null # Request.end
store 1 0 null # Server.logout
alloc 5 32 r1 # Buffer.new
