// Finds the object that a trace's number stands for.
//
// It's a hash table whose buckets are the size of a cache line. A bucket has a byte of each entry's
// hash, so a lookup seldom compares any id but the right one. An entry whose bucket is full goes in
// a later one, and each bucket that it passes counts it, so that a removal leaves nothing behind.
import masks
import ./heap { ObjectRef }
import ./trace { ObjectId }

const width = 12

// With more than this in the average bucket, too many lookups would need a second one.
const max_load = 8

type Lane = Int where 0 <= it < width

// The first 12 bytes are the entries' tags, or 0 where there's room. The other 4 are the count.
type Bucket { bytes: [u8; 16] = [0; 16], objects: [ObjectRef; width] = [ObjectRef(0); width] }

inline fn Bucket.lanes_with(self, tag: u8) -> u64 {
  u64(masks.bitmask_x16(k => @bytes[k] == tag)) & ((1 << width) - 1)
}

inline fn Bucket.passed_by(self) -> u32 { @bytes.load_le32(width) }

pub type IdTable {
  buckets: List<Bucket> = [Bucket {}],

  // An object's id is set here before it's put in the table, and stays until it has been removed.
  pub ids: SideTable<ObjectRef, ObjectId> = SideTable.new(),
  pub readonly size: Int = 0,
}

pub fn IdTable.new() -> IdTable { IdTable {} }

// Addresses are evenly spaced, and one multiplication would bunch up those with some spacings.
inline fn hash(id: u64) -> u64 {
  mixed = id *% 0x9e37_79b9_7f4a_7c15
  (mixed ^ (mixed >> 32)) *% 0xd6e8_feb8_6659_fd93
}

inline fn tag_of(id: ObjectId) -> u8 { u8.wrap(hash(id) >> 24) | 1 }

inline fn IdTable.home(self, id: ObjectId) -> Int { Int(hash(id).mul_high(u64(@buckets.size))) }

inline fn IdTable.after(self, at: Int) -> Int {
  if at + 1 == @buckets.size { 0 } else { at + 1 }
}

pub inline fn IdTable.prefetch(self, id: ObjectId) { @buckets.prefetch(@home(id)) }

// Fetches whatever a lookup will read after its first bucket, which should have been fetched by
// now.
pub inline fn IdTable.prefetch_rest(self, id: ObjectId) {
  at = @home(id)
  bucket = @buckets[at]
  lane = masks.first_set_bit(bucket.lanes_with(tag_of(id)) | (1 << (width - 1)))
  @ids.items.prefetch(Int(bucket.objects[lane]) * Int(bucket.bytes[lane] == tag_of(id)))
  @buckets.prefetch(at + Int(bucket.passed_by() != 0))
}

pub inline fn IdTable.id_of(self, object: ObjectRef) -> ObjectId { @ids[object] }

inline fn IdTable.locate(self, id: ObjectId) -> (Int, Lane)? {
  var at = @home(id)
  for _ in 0..@buckets.size {
    var lanes = @buckets[at].lanes_with(tag_of(id))
    while lanes != 0 {
      lane = masks.first_set_bit(lanes)
      if @ids[@buckets[at].objects[lane]] == id { return (at, lane) }
      lanes = masks.clear_first_set_bit(lanes)
    }

    if @buckets[at].passed_by() == 0 { break }
    at = @after(at)
  }

  none
}

pub inline fn IdTable.find(self, id: ObjectId) -> ObjectRef? {
  (at, lane) = try @locate(id)
  @buckets[at].objects[lane]
}

// Makes an object the one that its id stands for, and returns any that was before. The table has to
// have room reserved.
pub inline fn IdTable.put(edit self, id: ObjectId, object: ObjectRef) -> ObjectRef? {
  if @locate(id) is some((at, lane)) { return replace(edit @buckets[at].objects[lane], object) }
  @size += 1
  @insert(id, object)
  none
}

inline fn IdTable.insert(edit self, id: ObjectId, object: ObjectRef) {
  var at = @home(id)
  loop {
    edit bucket = @buckets[at]
    room = bucket.lanes_with(0)
    if room != 0 {
      bucket.bytes[masks.first_set_bit(room)] = tag_of(id)
      bucket.objects[masks.first_set_bit(room)] = object
      return
    }

    bucket.bytes.store_le32(width, bucket.passed_by() + 1)
    at = @after(at)
  }
}

// Forgets an object's id, unless a newer object has taken it.
pub inline fn IdTable.remove(edit self, object: ObjectRef) {
  id = @ids[object]
  (found, lane) = @locate(id) else return
  if @buckets[found].objects[lane] != object { return }
  @buckets[found].bytes[lane] = 0
  @size -= 1
  var at = @home(id)
  while at != found {
    edit bucket = @buckets[at]
    bucket.bytes.store_le32(width, bucket.passed_by() - 1)
    at = @after(at)
  }
}

pub inline fn IdTable.reserve(edit self, more: Int) {
  while @size + more > max_load * @buckets.size { @grow() }
}

// Notes which objects have entries and starts again, so that there are never two tables in memory.
fn IdTable.grow(edit self) {
  var has_entry = List.filled(@ids.items.size, false)
  for bucket in @buckets {
    for lane in 0..width {
      has_entry[Int(bucket.objects[lane])] |= bucket.bytes[lane] != 0
    }
  }

  count = @buckets.size + @buckets.size / 2 + 1
  @buckets.clear()
  @buckets.grow_to(count, Bucket {})
  for index in 0..has_entry.size {
    if @ids.items.get(index + 16) is some(later) { @prefetch(later) }
    if has_entry[index] { @insert(@ids.items[index], ObjectRef(index)) }
  }
}
