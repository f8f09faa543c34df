part of heap

// How much of a window has been replayed.
pub data Progress { events: u32 = 0, births: u32 = 0 }

// A step, with the objects that its names stand for. An allocation's target is the new object.
pub data Change { kind: StepKind, owner: ObjectRef, place: u64, target: ObjectRef }

pub inline fn change_for(step: Step, place: u64, script: Script) -> Change {
  owner = if step.kind is :store { script.objects[step.owner] } else { null }
  Change { kind: step.kind, owner, place, target: script.objects[step.target] }
}

pub spec fn Heap.has_objects_of(self, change: Change) -> Bool {
  match change.kind {
    :store => @has(change.owner) and @has(change.target)
    :root => @has(change.target)
    :alloc => true
  }
}

pub spec fn Heap.uses_only_live_objects(self, change: Change) -> Bool {
  match change.kind {
    :store => @is_reachable(change.owner) and @is_reachable(change.target)
    :root => @is_reachable(change.target)
    :alloc => true
  }
}

// An allocation's id also has to be free, so the last object that had it has to be dead.
pub spec fn Heap.allows(self, change: Change, script: Script, births: Int) -> Bool {
  @uses_only_live_objects(change)
    and if change.kind is :alloc {
      script.predecessors.get(births) is some(last) and not @is_reachable(last)
    }
}

// Makes a change, and stamps and returns the object that loses a reference by it, or null.
pub inline fn Heap.apply(
  edit self,
  change: Change,
  edit progress: Progress,
  edit stamps: List<Stamp>,
) -> ObjectRef {
  proved require @is_sound(), @has_objects_of(change)
  claim @is_sound()
  claim progress == Progress {
    events: old progress.events + 1,
    births: old progress.births + u32(change.kind is :alloc),
  }

  // The loser is what the field or the root held, and it alone is stamped, with this event.
  claim match change.kind {
    :store => is_field_set(old self, self, change.owner, change.place, result, change.target)
    :root | :alloc => is_root_set(old self, self, change.place, result, change.target)
  }

  // No other object's fields change, and nor do the roots in a store.
  claim every other: ObjectRef {
    if (old self).has(other)
        and other != (if change.kind is :store { change.owner } else { null }) {
      has_same_fields(old self, self, other)
    }
  }

  claim stamps
    == if result == null {
      old stamps
    } else {
      old stamps + [Stamp { object: result, event: old progress.events, births: progress.births }]
    }

  // That stamp leads to every object that the change kills, and to no other dead one.
  claim if (old self).uses_only_live_objects(change) {
    is_explained_by(
      old self,
      self,
      result,
      if change.kind is :alloc { change.target } else { none },
    )
  }

  spec before = self
  Change { kind, owner, place, target } = change
  loser = match kind {
    :store => @store(owner, place, target)
    :root => @set_root(place, target)
    :alloc => {
      progress.births += 1
      @allocate(place, target)
    }
  }

  proof if before.uses_only_live_objects(change) {
    explain_deaths(
      before,
      self,
      if kind is :store { owner } else { null },
      loser,
      target,
      if kind is :alloc { target } else { none },
    )
  }

  if loser != null {
    stamps.push(Stamp { object: loser, event: progress.events, births: progress.births })
  }

  progress.events += 1
  loser
}

// A change is unusual if it may use a dead object, or needs a table, a Map or new ranks.
inline fn Heap.is_usual(self, change: Change, script: Script, births: u32) -> Bool {
  proved require @is_sound()
  claim if result { @allows(change, script, births) and @has_objects_of(change) }
  claim if result { change.place < small_roots }

  proof { reachable_objects_are_kept(self) }

  Change { kind, owner, place, target } = change
  match kind {
    :store => @is_surely_alive(owner)
      and @is_surely_alive(target)
      and @objects[owner].lane_for(place) is not none
    :root => place < small_roots and (target == null or @is_surely_alive(target))
    :alloc =>
      place < small_roots and @is_swept(script.predecessors[births]) and @last_rank < @rank_limit
  }
}

// Replays steps, and stops before any that's unusual. Without those, the loop is small enough to
// keep most of its values in registers.
pub simd fn Heap.replay_usual(
  edit self,
  steps: [Step],
  script: Script,
  edit progress: Progress,
  edit stamps: List<Stamp>,
) {
  proved require @is_sound()
  claim @is_sound()

  var done = progress
  count = u32(steps.size)
  while done.events < count {
    step = steps[done.events]

    // With a call for each kind, a step takes only one branch on its kind.
    was_usual = if step.kind is :store {
      @apply_usual(Step { ..step, kind: :store }, script, edit done, edit stamps)
    } else if step.kind is :alloc {
      @apply_usual(Step { ..step, kind: :alloc }, script, edit done, edit stamps)
    } else {
      @apply_usual(Step { ..step, kind: :root }, script, edit done, edit stamps)
    }

    if not was_usual { break }
  }

  progress = done
}

inline fn Heap.apply_usual(
  edit self,
  step: Step,
  script: Script,
  edit progress: Progress,
  edit stamps: List<Stamp>,
) -> Bool {
  proved require @is_sound()
  claim @is_sound()

  // It only applies a step that the tracker would accept, and whose place needs no unpacking.
  claim if result {
    step.place < small_roots
      and (old self).allows(change_for(step, step.place, script), script, old progress.births)
  } else {
    identical(self, old self) and progress == old progress and stamps == old stamps
  }

  change = change_for(step, step.place, script)
  if not @is_usual(change, script, progress.births) { return false }
  _ = @apply(change, edit progress, edit stamps)
  true
}
