// Reads one line of a trace. A line has at most one event, and a # starts a comment.
//
//   alloc OBJECT BYTES ROOT      a new object, which replaces what ROOT held
//   store OBJECT FIELD TARGET    a write to one of an object's fields
//   root ROOT TARGET             a write to a root
//
// Objects and fields are numbers, a root is an r and a number, and a target is an object or null.

must not panic

pub type ObjectId = u64
pub type FieldId = u64
pub type RootId = u64
pub type ByteCount = Int where it >= 0

pub data Allocation { object: ObjectId, bytes: ByteCount, root: RootId }
pub data Store { object: ObjectId, field: FieldId, target: ObjectId? }
pub data RootChange { root: RootId, target: ObjectId? }
pub type Event = alloc(Allocation) | store(Store) | root(RootChange)

pub table SyntaxError | message: Str {
  unknown_event       | "expected alloc, store or root"
  bad_object          | "expected an object's number"
  bad_size            | "expected a size in bytes"
  bad_field           | "expected a field's number"
  bad_root            | "expected a root, such as r0"
  bad_target          | "expected an object's number or null"
  extra_words         | "expected the end of the line"
}

// Returns the line's event, or none if the line is blank or only a comment.
pub fn parse(line: [u8]) -> Event? fails SyntaxError {
  claim never panics

  var words = line[..line.find_or_end('#')].words()
  keyword = try words.next()
  event: Event = match keyword {
    "alloc" => :alloc(Allocation {
      object: parse_object(words.next()),
      bytes: parse_size(words.next()),
      root: parse_root(words.next()),
    })
    "store" => :store(Store {
      object: parse_object(words.next()),
      field: parse_field(words.next()),
      target: parse_target(words.next()),
    })
    "root" =>
      :root(RootChange { root: parse_root(words.next()), target: parse_target(words.next()) })
    else => fail SyntaxError.unknown_event
  }

  if words.next() is not none { fail SyntaxError.extra_words }
  event
}

// Says whether a line is blank, or only a comment.
pub fn is_filler(line: [u8]) -> Bool { line[..line.find_or_end('#')].words().first() is none }

fn parse_object(word: [u8]?) -> ObjectId { word?.to_u64() else fail SyntaxError.bad_object }

fn parse_size(word: [u8]?) -> ByteCount { word?.parse_digits(10) else fail SyntaxError.bad_size }

fn parse_field(word: [u8]?) -> FieldId { word?.to_u64() else fail SyntaxError.bad_field }

fn parse_root(word: [u8]?) -> RootId {
  word?.strip_prefix("r")?.to_u64() else fail SyntaxError.bad_root
}

fn parse_target(word: [u8]?) -> ObjectId? {
  if word is some(text) and text == "null" { return none }
  word?.to_u64() else fail SyntaxError.bad_target
}
