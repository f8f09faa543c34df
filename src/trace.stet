// Reads one line of a trace. A line has at most one event, and a # starts a comment.
//
//   alloc OBJECT BYTES ROOT      a new object, which replaces what ROOT held
//   store OBJECT FIELD TARGET    a write to one of an object's fields
//   root ROOT TARGET             a write to a root
//
// Objects and fields are numbers, a root is an r and a number, and a target is an object or null.

must not panic

const blanks = ascii_set(" \t\r")

pub type ObjectId = u64
pub type FieldId = u64
pub type RootId = u64
pub type ByteCount = Int where it >= 0

pub data Allocation { object: ObjectId, bytes: ByteCount, root: RootId }
pub data Store { object: ObjectId, field: FieldId, target: ObjectId? }
pub data RootChange { root: RootId, target: ObjectId? }
pub type Event = alloc(Allocation) | store(Store) | root(RootChange)

pub table SyntaxError | message: Str {
  unknown_event       | "expected alloc, store or root"
  bad_object          | "expected an object's number"
  bad_size            | "expected a size in bytes"
  bad_field           | "expected a field's number"
  bad_root            | "expected a root, such as r0"
  bad_target          | "expected an object's number or null"
  extra_words         | "expected the end of the line"
  lone_cr             | "a CR alone doesn't end a line, so this comment would hide what follows one"
}

// A line's words, up to any comment.
pub spec fn words_of(line: [u8]) -> List<List<u8>> { line[..line.find_or_end('#')].word_list() }

// The format, as README.md gives it.
pub spec fn spells(words: List<List<u8>>, event: Event) -> Bool {
  match event {
    :alloc(new) => words.size == 4
      and words[0] == "alloc"
      and is_number(words[1], new.object)
      and is_number(words[2], new.bytes)
      and is_root(words[3], new.root)
    :store(store) => words.size == 4
      and words[0] == "store"
      and is_number(words[1], store.object)
      and is_number(words[2], store.field)
      and is_target(words[3], store.target)
    :root(change) => words.size == 3
      and words[0] == "root"
      and is_root(words[1], change.root)
      and is_target(words[2], change.target)
  }
}

pub spec fn is_number(word: [u8], number: Int) -> Bool {
  word.size > 0
    and (every byte in word { '0' <= byte <= '9' })
    and value_of_digits(word, 10) == number
}

spec fn is_root(word: [u8], root: RootId) -> Bool {
  word.size > 0 and word[0] == 'r' and is_number(word[1..], root)
}

spec fn is_target(word: [u8], target: ObjectId?) -> Bool {
  if target is some(object) { is_number(word, object) } else { word == "null" }
}

// Says that a comment has text which would be a line of its own if a CR ended lines.
spec fn hides_text(line: [u8]) -> Bool {
  any at in 0..line.size {
    line[at] is not ' ' | '\t' | '\r'
      and any cr in 0..at { line[cr] == '\r' and line[..cr].has('#') }
  }
}

// Returns the line's event, or none if the line is blank or only a comment. An event's old
// annotations have to have been dropped.
pub fn parse(line: [u8]) -> Event? fails SyntaxError {
  claim never panics

  // It accepts every line in the format, and no other but a blank one or a comment.
  claim every event: Event {
    (succeeds and result == event) == (spells(words_of(line), event) and not hides_text(line))
  }

  claim (succeeds and result is none) == (words_of(line).size == 0 and not hides_text(line))

  hash = line.find_or_end('#')
  cr = hash + line[hash..].find_or_end('\r')
  if line.skip(cr, blanks) < line.size { fail SyntaxError.lone_cr }

  var words = line[..hash].words()
  keyword = try words.next()
  event: Event = match keyword {
    "alloc" => :alloc(Allocation {
      object: parse_object(words.next()),
      bytes: parse_size(words.next()),
      root: parse_root(words.next()),
    })
    "store" => :store(Store {
      object: parse_object(words.next()),
      field: parse_field(words.next()),
      target: parse_target(words.next()),
    })
    "root" =>
      :root(RootChange { root: parse_root(words.next()), target: parse_target(words.next()) })
    else => fail SyntaxError.unknown_event
  }

  if words.next() is not none { fail SyntaxError.extra_words }
  event
}

// Says whether a line is blank, or only a comment.
pub fn is_filler(line: [u8]) -> Bool { line[..line.find_or_end('#')].words().first() is none }

fn parse_object(word: [u8]?) -> ObjectId { word?.to_u64() else fail SyntaxError.bad_object }

fn parse_size(word: [u8]?) -> ByteCount { word?.parse_digits(10) else fail SyntaxError.bad_size }

fn parse_field(word: [u8]?) -> FieldId { word?.to_u64() else fail SyntaxError.bad_field }

fn parse_root(word: [u8]?) -> RootId {
  word?.strip_prefix("r")?.to_u64() else fail SyntaxError.bad_root
}

fn parse_target(word: [u8]?) -> ObjectId? {
  if word is some(text) and text == "null" { return none }
  word?.to_u64() else fail SyntaxError.bad_target
}
