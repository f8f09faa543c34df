// Remembers the lines at which the latest objects died, for the message about a use of one.
//
// Remembering them all would make memory follow the length of the trace. So a death is forgotten
// once enough objects have died on later lines. A line's deaths are all forgotten together, since
// their order among themselves may depend on when the heap was collected.
import ./trace { ObjectId }

pub data Death { object: ObjectId, line: Int }

pub type DeathCount = Int where it >= 1

pub type DeathLog {
  // A death is forgotten once there are this many on later lines.
  limit: DeathCount,

  // With this, other objects' deaths are left out, so its own latest is never forgotten.
  only: ObjectId? = none,

  // Earliest first.
  deaths: Deque<Death> = Deque(),
}

pub fn DeathLog.new(limit: DeathCount) -> DeathLog { DeathLog { limit } }

pub fn DeathLog.of_one(object: ObjectId) -> DeathLog { DeathLog { limit: 1, only: object } }

// The deaths have to come in order of their lines.
pub inline fn DeathLog.add(edit self, death: Death) {
  if @only is some(object) and death.object != object { return }
  @deaths.push_back(death)
  while @deaths.size > @limit and @deaths[0].line < @deaths[@deaths.size - @limit].line {
    @deaths.pop_front()
  }
}

// Returns the latest death of an object with this number, if it's remembered.
pub fn DeathLog.find(self, object: ObjectId) -> Death? {
  for index in reverse 0..@deaths.size {
    if @deaths[index].object == object { return @deaths[index] }
  }

  none
}
