# merlin

Finds the event at which each object in a heap trace became unreachable. src/trace.stet describes
the trace format.
