// A window's events, in the form that the later stages read.
//
// They refer to objects by *names*, which are positions in the window's list of ids. Events can
// share a name if its id isn't allocated between them, and then it only has to be looked up once.
// Every allocation has a new name, and names are numbered in the order that they first appear.
import ./trace { ByteCount, ObjectId }

pub type Name = u32

pub const null_name: Name = 0

pub type StepKind = alloc | store | root

// The owner is a store's. An allocation's target is the new object. The place is a field or a root.
pub data Step { kind: StepKind, owner: Name = null_name, target: Name = null_name, place: u32 = 0 }

pub data Newborn { name: Name = null_name, event: u32 = 0, bytes: ByteCount = 0 }

pub data Events {
  steps: List<Step> = [],
  ids: List<ObjectId> = [0],
  newborns: List<Newborn> = [],
  stores: Size = 0,

  // Where each event's LF is in the text.
  ends: List<Int> = [],
}

pub fn Events.clear(edit self) {
  @steps.clear()
  @ids.clear()
  @ids.push(0)
  @newborns.clear()
  @stores = 0
  @ends.clear()
}

pub inline fn Events.count(self) -> Int { @steps.size }

pub fn Events.new_name(edit self, id: ObjectId?) -> Name {
  @ids.push(id else return null_name)
  position_in_window(@ids.size - 1)
}

// Events and names are numbered in 32 bits, which is why src/batch.stet limits a window's lines.
pub fn position_in_window(count: Size) -> u32 {
  u32.of(count) else panic("a window has at most 2^30 lines")
}
