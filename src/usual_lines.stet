part of scanner

const alloc_head = "alloc ".bytes.load_le64_padded()
const store_head = "store ".bytes.load_le64_padded()
const root_head = "root r".bytes.load_le64_padded()
const annotation_head = "# dead:".bytes.load_le64_padded()
const null_word = "null".bytes.load_le32(0)

type Column = Int where 0 <= it <= 68

data AllocLine { object: Digits, bytes: u32, root: u32, end: Size }
data StoreLine { owner: Digits, field: u32, target: Digits?, end: Size }
data RootLine { root: u32, target: Digits?, end: Size }

// Says that the text has a line from the start to the LF at the end, that the plain parser reads it
// as this event, and that it has no CR or annotation to drop.
pub spec fn is_line(text: [u8], start: Int, end: Int, event: Event) -> Bool {
  opaque
  0 <= start < end < text.size
    and text[end] == '\n'
    and spells(words_of(text[start..end]), event)
    and is_tidy(text[start..end])
}

spec fn is_tidy(line: [u8]) -> Bool {
  not line.has('\n')
    and not line.has('\r')
    and every at in 0..line.size { not appears_at(line, "# dead:", at) }
}

// The first four bytes after a line's head that aren't digits.
data Stops { a: Column, b: Column, c: Column, d: Column }

spec fn Stops.are_in(self, line: [u8]) -> Bool {
  6 <= @a
    and min(@a + 1, 64) <= @b
    and min(@b + 1, 64) <= @c
    and min(@c + 1, 64) <= @d <= 64
    and are_digits(line, 6, @a)
    and are_digits(line, @a + 1, @b)
    and are_digits(line, @b + 1, @c)
    and are_digits(line, @c + 1, @d)
}

inline fn find_stops(line: [u8]) -> Stops {
  proved require line.size == ahead
  claim result.are_in(line)

  // This sum takes the digits to the ten largest values of an i8.
  var left = masks.bitmask_x64(k => i8.wrap(line[k] +% 70) < 118) & ~0x3f
  prove every k in 0..64 { has_bit(left, k) == (k >= 6 and not '0' <= line[k] <= '9') }
  a = take_first_bit(edit left)
  b = take_first_bit(edit left)
  c = take_first_bit(edit left)
  Stops { a, b, c, d: take_first_bit(edit left) }
}

inline fn take_first_bit(edit mask: u64) -> Column {
  claim result == 64 or has_bit(old mask, result)
  claim every k in 0..64 {
    if has_bit(old mask, k) { k >= result }
      and has_bit(mask, k) == (k > result and has_bit(old mask, k))
  }

  first = masks.first_set_bit(mask)
  mask = masks.clear_first_set_bit(mask)
  first
}

// Says that `around` is the text near a line's start, and that the line has this head and its first
// stop is a space.
spec fn begins(text: [u8], start: Int, around: [u8], stops: Stops, head: [u8]) -> Bool {
  behind <= start <= text.size - ahead
    and around == text[start - behind..start + ahead]
    and stops.are_in(around[behind..])
    and appears_at(text, head, start)
    and text[start + stops.a] == ' '
}

spec fn id_of(digits: Digits?) -> u64? {
  if digits is some(id) { u64.wrap(id.value()) } else { none }
}

inline fn read_alloc(text: [u8], start: Size, around: [u8], stops: Stops) -> AllocLine? {
  proved require begins(text, start, around, stops, "alloc ")
  claim if result is some(line) {
    is_id(line.object)
      and start < line.end < text.size
      and is_line(text, start, line.end, :alloc(Allocation {
        object: u64(line.object.value()),
        bytes: line.bytes,
        root: line.root,
      }))
  }

  Stops { a, b, d, .. } = stops
  object = try long_digits(around, 6, a)
  bytes = try short_number(around, a + 1, b)
  if around[behind + b] != ' ' or around[behind + b + 1] != 'r' { return none }
  root = try short_number(around, b + 2, d)
  end = try end_of_line(text, start, around[behind..], d)
  proof {
    has_four_words(text, start, start + 5, start + a, start + b, start + d, end)
  }

  AllocLine { object, bytes, root, end }
}

inline fn read_store(text: [u8], start: Size, around: [u8], stops: Stops) -> StoreLine? {
  proved require begins(text, start, around, stops, "store ")
  claim if result is some(line) {
    is_id(line.owner)
      and (if line.target is some(id) { is_id(id) })
      and start < line.end < text.size
      and is_line(text, start, line.end, :store(Store {
        object: u64(line.owner.value()),
        field: line.field,
        target: id_of(line.target),
      }))
  }

  Stops { a, b, c, .. } = stops
  owner = try long_digits(around, 6, a)
  field = try short_number(around, a + 1, b)
  if around[behind + b] != ' ' { return none }
  (target, last) = try read_target(around, b + 1, c)
  end = try end_of_line(text, start, around[behind..], last)
  proof {
    has_four_words(text, start, start + 5, start + a, start + b, start + last, end)
  }

  StoreLine { owner, field, target, end }
}

inline fn read_root(text: [u8], start: Size, around: [u8], stops: Stops) -> RootLine? {
  proved require begins(text, start, around, stops, "root r")
  claim if result is some(line) {
    (if line.target is some(id) { is_id(id) })
      and start < line.end < text.size
      and is_line(text, start, line.end, :root(RootChange {
        root: line.root,
        target: id_of(line.target),
      }))
  }

  Stops { a, b, .. } = stops
  root = try short_number(around, 6, a)
  (target, last) = try read_target(around, a + 1, b)
  end = try end_of_line(text, start, around[behind..], last)
  proof {
    has_three_words(text, start, start + 4, start + a, start + last, end)
  }

  RootLine { root, target, end }
}

// Reads an object or null, and returns it with the column after it.
inline fn read_target(around: [u8], start: Int, stop: Column) -> (Digits?, Int)? {
  proved require start >= 0, are_digits(around, behind + start, behind + stop)
  claim if result is some((target, end)) {
    start < end <= min(start + 16, around.size - behind)
      and is_word(around, behind + start, behind + end)
      and if target is some(id) {
        is_id(id) and is_number(around[behind + start..behind + end], id.value())
      } else {
        around[behind + start..behind + end] == "null"
      }
  }

  if long_digits(around, start, stop) is some(id) { return (id, stop) }
  if around.load_le32(behind + start) == null_word { (none, start + 4) } else { none }
}

// Finds the LF of the line at `start`, if only spaces and a comment come after the column.
inline fn end_of_line(text: [u8], start: Size, line: [u8], column: Int) -> Size? {
  proved require start + ahead <= text.size, line == text[start..start + ahead], column >= 1
  claim if result is some(end) { is_ending(text, start + column, end) }

  if line[column] == '\n' { return start + column }
  var at: Size = start + column
  while at < text.size - 8 and text[at] == ' ' {
    invariant start + column <= at, every k in start + column..at { text[k] == ' ' }

    at += 1
  }

  if text[at] != '#' or text.load_le64(at - 1) >> 8 == annotation_head { return none }
  spec hash = at
  at += 1
  while at <= text.size - 32 {
    invariant hash < at, is_comment(text, hash, at)

    block = text[at..at + 32]
    stops = masks.bitmask_x32(k => (block[k] == '\n') | (block[k] == '\r') | (block[k] == '#'))
    if stops != 0 {
      length = masks.first_set_bit(stops)
      return if block[length] == '\n' { at + length } else { none }
    }

    at += 32
  }

  none
}
