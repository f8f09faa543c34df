part of heap

// How much of a window has been replayed.
pub data Progress { events: Int = 0, births: Int = 0 }

// Replays steps and stamps their losers, just as the tracker would, and stops before any that's
// unusual: one that may use a dead object, or needs a table, a Map or new ranks. Without those, the
// loop is small enough to keep most of its values in registers.
pub simd fn Heap.replay_usual(
  edit self,
  steps: [Step],
  script: Script,
  edit progress: Progress,
  edit stamps: List<Stamp>,
) {
  named = script.objects[..]
  var births = u32(progress.births), event = u32(progress.events)
  count = u32(steps.size)
  while event < count {
    step = steps[event]
    target = named[step.target]
    var loser = null, source_rank: u32 = null_rank
    if step.kind is :store {
      owner = named[step.owner]
      if not (@is_surely_alive(owner) and @is_surely_alive(target)) { break }
      source_rank = owner.rank
      loser = @objects[owner].set_own_field(step.place, target) else break
      if target != null { @objects[target].add_reference(source_rank) }
    } else {
      if step.place >= small_roots { break }
      if step.kind is :alloc {
        if not @is_swept(script.predecessors[births]) or @last_rank >= @rank_limit { break }
        @create(target)
        births += 1
      } else if target != null {
        if not @is_surely_alive(target) { break }
        @objects[target].add_reference(null_rank)
      }

      loser = replace(edit @roots[step.place], target)
      @rooted[Int(loser) % rooted_size] = null
      @rooted[Int(target) % rooted_size] = target
    }

    if loser != null {
      stamps.push(Stamp { object: loser, event, births })
      @remove_reference(source_rank, loser)
    }

    event += 1
  }

  progress = Progress { events: event, births }
}
