// A quick way to read lines in the form that tracers write: single spaces, objects of up to 16
// digits, and other numbers of up to 8. Any other line is left for src/trace.stet.
import masks

// How far the scanner may look before the start of a line, and after it.
const behind = 16
const ahead = 80

// Sixteen of these, starting at a number's length, keep the value of each of its digits.
const digit_masks: [u8; 32] = [
  0, 0, 0, 0, 0, 0, 0, 0, 0, 0, 0, 0, 0, 0, 0, 0,
  15, 15, 15, 15, 15, 15, 15, 15, 15, 15, 15, 15, 15, 15, 15, 15,
]

pub type Kind = alloc | store | store_null | root | root_null

// An event in 24 bytes. The parts that its kind doesn't have are 0.
pub data PackedEvent {
  object: u64 = 0,  // what's allocated or stored into
  value: u64 = 0,   // an allocation's bytes, or the target
  place: u32,       // a field or a root
  kind: Kind,
}

type Column = Int where 0 <= it <= 68

// Reads lines from `start` for as long as it can, and returns where it stopped. For each one, it
// adds the event and the position of the LF. It stops at any line that has a CR or may be
// annotated.
pub simd fn scan(
  text: [u8],
  start: Size,
  edit events: List<PackedEvent>,
  edit ends: List<Int>,
) -> Size {
  var at: Size = start
  while behind <= at <= text.size - ahead {
    around = text[at - behind..at + ahead]
    (event, length) = read_event(around) else break
    var end: Size = at + length
    if around[behind + length] != '\n' { end = end_of_comment(text, end) else break }
    events.push(event)
    ends.push(end)
    at = end + 1
  }

  at
}

const comment_stops = ascii_set("#\r\n")

fn end_of_comment(text: [u8], start: Size) -> Size? {
  require start <= text.size

  at = text.skip(start, " ")
  comment = try text[at..].strip_prefix("#")
  length = try comment.find_in(comment_stops)
  if comment[length] != '\n' or comment.starts_with(" dead:") { none } else { at + 1 + length }
}

// Returns the event that starts the line, and the column after its last word.
inline fn read_event(around: [u8]) -> (PackedEvent, Column)? {
  require around.size == behind + ahead

  line = around[behind..]
  gaps = masks.bitmask_x64(k => line[k] -% '0' > 9)
  head = line.load_le64(0) & 0xffff_ffff_ffff
  first = gaps & ~0x3f
  second = masks.clear_first_set_bit(first)
  third = masks.clear_first_set_bit(second)
  a = masks.first_set_bit(first)
  b = masks.first_set_bit(second)
  if line[a] != ' ' { return none }

  if head == store_head {
    object = try long_number(around, 6, a)
    place = try short_number(around, a + 1, b)
    if line[b] != ' ' { return none }
    if is_null(line, b + 1) {
      return (PackedEvent { object, place, kind: :store_null }, b + 5)
    }

    c = masks.first_set_bit(third)
    (PackedEvent { object, value: try long_number(around, b + 1, c), place, kind: :store }, c)
  } else if head == alloc_head {
    object = try long_number(around, 6, a)
    value = try short_number(around, a + 1, b)
    if line[b] != ' ' or line[b + 1] != 'r' { return none }
    c = masks.first_set_bit(masks.clear_first_set_bit(third))
    (PackedEvent { object, value, place: try short_number(around, b + 2, c), kind: :alloc }, c)
  } else if head == root_head {
    place = try short_number(around, 6, a)
    if is_null(line, a + 1) { return (PackedEvent { place, kind: :root_null }, a + 5) }
    (PackedEvent { value: try long_number(around, a + 1, b), place, kind: :root }, b)
  } else {
    none
  }
}

const alloc_head = "alloc ".bytes.load_le64_padded()
const store_head = "store ".bytes.load_le64_padded()
const root_head = "root r".bytes.load_le64_padded()
const null_word = "null".bytes.load_le32(0)

inline fn is_null(line: [u8], at: Int) -> Bool { line.load_le32(at) == null_word }

// Each of these reads the digits between two columns, unless there are none or too many. It loads
// the bytes that end with the number, clears those before it, and joins the rest in pairs.
inline fn long_number(around: [u8], start: Int, end: Column) -> u64? {
  length = end - start
  if not 1 <= length <= 16 { return none }
  var digits = [u8(0); 16], twos = [i16(0); 8], fours = [i32(0); 4], eights = [u64(0); 2]
  for k in 0..16 {
    digits[k] = around[behind + end - 16 + k] & digit_masks[length + k]
  }

  for k in 0..8 { twos[k] = i16(digits[2 * k]) * 10 + i16(digits[2 * k + 1]) }
  for k in 0..4 { fours[k] = i32(twos[2 * k]) * 100 + i32(twos[2 * k + 1]) }
  for k in 0..2 {
    eights[k] = u64(u32.wrap(fours[2 * k])) * 10_000 + u64(u32.wrap(fours[2 * k + 1]))
  }

  eights[0] * 100_000_000 + eights[1]
}

// The products are meant to lose their high bits, which hold sums that aren't wanted.
inline fn short_number(around: [u8], start: Int, end: Column) -> u32? {
  length = end - start
  if not 1 <= length <= 8 { return none }
  digits = around.load_le64(behind + end - 8) & digit_masks.load_le64(8 + length)
  twos = ((digits *% (1 + (10 << 8))) >> 8) & 0x00ff_00ff_00ff_00ff
  fours = ((twos *% (1 + (100 << 16))) >> 16) & 0x0000_ffff_0000_ffff
  u32((fours *% (1 + (10_000 << 32))) >> 32)
}
