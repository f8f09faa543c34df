// Remembers the lines at which the latest objects died, for the message about a use of one.
//
// Remembering them all would make memory follow the length of the trace. So a death is forgotten
// once enough objects have died on later lines. A line's deaths are all forgotten together, since
// their order among themselves may depend on when the heap was collected.
import ./trace { ObjectId }

pub data Death { object: ObjectId, line: Int }

pub type DeathCount = Int where it >= 1

pub type DeathLog {
  // A death is forgotten once there are this many on later lines.
  limit: DeathCount,

  // With this, other objects' deaths are left out, so its own latest is never forgotten.
  only: ObjectId? = none,

  // Earliest first.
  deaths: Deque<Death> = Deque(),

  // What `deaths` would be if nothing were forgotten.
  history: ProofOnly<List<Death>> = proof_only([]),
}
  // It has the end of the history.
  claim @deaths.size <= @history.size
  claim every index in 0..@deaths.size { @deaths[index] == @history[@forgotten() + index] }

  // A death is forgotten just when the last `limit` deaths are all on later lines.
  claim every index, death in @history {
    (index < @forgotten())
      == (@history.size >= @limit and death.line < @history[@history.size - @limit].line)
  }

  // The history is in order of its lines.
  claim every later in 0..@history.size {
    every earlier in 0..later { @history[earlier].line <= @history[later].line }
  }

spec fn DeathLog.forgotten(self) -> Int { @history.size - @deaths.size }

pub fn DeathLog.new(limit: DeathCount) -> DeathLog { DeathLog { limit } }

pub fn DeathLog.of_one(object: ObjectId) -> DeathLog { DeathLog { limit: 1, only: object } }

// The deaths have to come in order of their lines.
pub inline fn DeathLog.add(edit self, death: Death) {
  require @deaths.last() is not some(last) or last.line <= death.line
  claim @history
    == if @only is none or @only == death.object { old @history + [death] } else { old @history }
  claim @limit == old @limit, @only == old @only

  if @only is some(object) and death.object != object { return }
  @history = proof_only(@history + [death])
  @deaths.push_back(death)
  while @deaths.size > @limit and @deaths[0].line < @deaths[@deaths.size - @limit].line {
    @deaths.pop_front()
  }
}

// Returns the latest death of an object with this number, if it's remembered.
pub fn DeathLog.find(self, object: ObjectId) -> Death? {
  // It never names another object, a death that didn't happen, or one that has a later one.
  claim if result is some(found) {
    found.object == object and @history.has(found) and every death in @history {
      if death.object == object { death.line <= found.line }
    }
  }

  // It finds one unless all of that number's deaths are forgotten.
  claim (result is none)
    == every index in @forgotten()..@history.size { @history[index].object != object }

  for index in reverse 0..@deaths.size {
    if @deaths[index].object == object { return @deaths[index] }
  }

  none
}
