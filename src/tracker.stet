// Replays a trace's steps on a heap, refuses a use of a dead object, and finds the dead for each
// collection.
//
// Stamps can't catch a use of a dead object. If a trace stores one into a live object, the next
// collection finds it alive, and nothing shows that it was ever dead. So when a step uses an object
// that isn't surely alive, we sweep the heap first. That's usually work that the next collection
// would have done anyway. But some traces keep making a suspect of a large structure that survives,
// and for those we change to a searcher, which costs more for each step and needs no sweeps.
import ./events { Name }
import ./heap { Change, Heap, ObjectRef, Progress, has_same_live_objects, null }
import ./liveness { Budget, default_first_budget }
import ./merlin { Graveyard }
import ./names { Script }
import ./searcher { Searcher }
import ./trace { ObjectId }
import ./window { Window }

// The heap forgets an object once it's collected, so not_alive can't say whether it ever existed.
pub type Misuse = not_alive(ObjectId) | still_alive(ObjectId) | too_many_bytes

pub fn Misuse.message(self) -> Text {
  match self {
    :not_alive(object) => "object {object} is dead, or was never allocated"
    :still_alive(object) => "object {object} is allocated again while it's still alive"
    :too_many_bytes => "the allocations add up to more than {Int.max_value()} bytes"
  }
}

pub data Refusal { event: Int, misuse: Misuse }

// Below this, a collection's fixed costs would start to show.
const min_lines = 8192

// A step costs a searcher about as much as this much wasted work costs a sweep.
const waste_per_step = 8

pub type Tracker {
  heap: Heap = Heap(),
  searcher: Searcher? = none,
  first_budget: Budget = default_first_budget,
  steps: Int = 0,

  // The heap's wasted work that the steps so far have made up for.
  excused_work: Int = 0,

  // A searcher is dropped at this step. Each one is kept for at least twice as long as the last.
  search_end: Int = 0,
  search_length: Int = 0,
}
  claim @heap.is_sound()

pub fn Tracker.new() -> Tracker { Tracker {} }

// Stamps each object that loses a reference. A step that's refused changes nothing.
pub fn Tracker.replay(edit self, window: Window, script: Script, edit graveyard: Graveyard)
    fails Refusal {
  proved require graveyard.is_valid()
  claim graveyard.is_valid()

  steps = window.events.steps[..script.overflow else window.events.count()]
  @steps += steps.size
  @excused_work = min(@excused_work, @heap.wasted_work) + waste_per_step * steps.size
  @heap.grow_to(script.object_limit)
  for object in script.objects { @heap.prefetch(object) }
  var progress = Progress {}
  loop {
    if @searcher is none {
      @heap.replay_usual(steps, script, edit progress, edit graveyard.stamps)
    }

    if progress.events == steps.size { break }
    @replay_one(window, script, edit progress, edit graveyard)
  }

  event = script.overflow else return
  predecessor = script.predecessors[progress.births]
  if @check(predecessor, edit graveyard) { fail still_alive(window, event) }
  fail Refusal { event, misuse: :too_many_bytes }
}

// Replays the next step, whatever it needs.
inline fn Tracker.replay_one(
  edit self,
  window: Window,
  script: Script,
  edit progress: Progress,
  edit graveyard: Graveyard,
) fails Refusal {
  proved require graveyard.is_valid()
  claim graveyard.is_valid()

  // Unless a searcher is asked, a step is refused exactly when it misuses an object.
  claim if old @searcher is none {
    succeeds == (old @heap).allows(
      change_at(window, script, old progress.events),
      script,
      old progress.births,
    )
  }

  claim if fails {
    has_same_live_objects(old @heap, @heap) and progress == old progress
  }

  event = progress.events
  step = window.events.steps[event]
  change = change_at(window, script, event)
  Change { owner, target, .. } = change
  match step.kind {
    :store => {
      if not @check(owner, edit graveyard) { fail not_alive(window, event, step.owner) }
      if not @check(target, edit graveyard) { fail not_alive(window, event, step.target) }
    }
    :alloc => {
      predecessor = script.predecessors[progress.births]
      if not @heap.is_swept(predecessor) and @check(predecessor, edit graveyard) {
        fail still_alive(window, event)
      }
    }
    :root => if not @check(target, edit graveyard) { fail not_alive(window, event, step.target) }
  }

  proof heap.has_live_objects(@heap)
  loser = @heap.apply(change, edit progress, edit graveyard.stamps)
  if edit @searcher is some(searcher) { tell(edit searcher, change, loser) }
}

inline fn change_at(window: Window, script: Script, event: u32) -> Change {
  step = window.events.steps[event]
  heap.change_for(step, window.unpack_place(event, step.place), script)
}

fn not_alive(window: Window, event: Int, name: Name) -> Refusal {
  Refusal { event, misuse: :not_alive(window.events.ids[name]) }
}

fn still_alive(window: Window, event: Int) -> Refusal {
  Refusal { event, misuse: :still_alive(window.events.ids[window.events.steps[event].target]) }
}

fn tell(edit searcher: Searcher, change: Change, loser: ObjectRef) {
  Change { kind, owner, place, target } = change
  if kind is :store { return searcher.store(owner, place, target) }

  if kind is :alloc { searcher.add_object(target) }
  searcher.set_root(target, loser)
}

// Says that the next check won't rest on a searcher's answer.
spec fn Tracker.is_exact(self) -> Bool { @searcher is none or @heap.is_settled() }

// Says whether an object is alive or null.
inline fn Tracker.check(edit self, object: ObjectRef, edit graveyard: Graveyard) -> Bool {
  proved require graveyard.is_valid()
  claim graveyard.is_valid()
  claim if result { @heap.has(object) }
  claim if (old self).is_exact() { result == (old @heap).is_reachable(object) and @is_exact() }
  claim has_same_live_objects(old @heap, @heap)
  claim if old @searcher is not none { identical(@heap, old @heap) and @searcher is not none }

  @heap.is_surely_alive(object) or @settle_doubt(object, edit graveyard)
}

fn Tracker.settle_doubt(edit self, object: ObjectRef, edit graveyard: Graveyard) -> Bool {
  proved require graveyard.is_valid()

  if @searcher is none { @sweep(edit graveyard) }
  @is_alive(object)
}

// Unless there's a searcher, the heap has to have just been swept.
inline fn Tracker.is_alive(edit self, object: ObjectRef) -> Bool {
  if @heap.is_surely_alive(object) { return true }
  if edit @searcher is some(searcher) and not @heap.is_swept(object) {
    searcher.is_alive(object)
  } else {
    false
  }
}

// Even a trace that suits sweeps may waste a few of the whole heap, as when it moves a large array.
fn Tracker.sweep(edit self, edit graveyard: Graveyard) {
  proved require graveyard.is_valid()

  @heap.sweep(edit graveyard)
  if @heap.wasted_work > @excused_work + waste_per_step * @heap.size { @start_searching() }
}

fn Tracker.start_searching(edit self) {
  @searcher = Searcher(@heap, @first_budget)
  @search_length = max(2 * @search_length, 16 * @heap.size)
  @search_end = @steps + @search_length
}

// Moves every dead object to the graveyard.
pub fn Tracker.collect(edit self, edit graveyard: Graveyard) {
  proved require graveyard.is_valid()
  claim graveyard.is_valid()
  claim every object: ObjectRef { @heap.has(object) == (old @heap).is_reachable(object) }

  edit searcher = @searcher else return @sweep(edit graveyard)
  first = graveyard.dead.size
  @heap.sweep(edit graveyard)
  searcher.free(graveyard.dead[first..])
  @excused_work = @heap.wasted_work
  if @steps >= @search_end { @searcher = none }
}

// While there's a searcher, a collection takes time in proportion to the heap. So then we ask for
// about as many lines as it has objects, which keeps the cost of each line constant.
pub fn Tracker.wanted_lines(self) -> Int? {
  if @searcher is none { none } else { max(min_lines, @heap.size) }
}

pub fn Tracker.heap_size(self) -> Int { @heap.size }
