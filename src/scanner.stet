// A quick way to read lines in the form that tracers write: single spaces, objects of up to 16
// digits, and other numbers of up to 8. Any other line is left for src/trace.stet.
//
// Most events only use objects that were mentioned just before. Those are recognized by their
// digits, and get the same name without being turned into numbers.
import masks
import ./events { Events, Name, Newborn, Step, null_name }

// How far the scanner may look before the start of a line, and after it.
const behind = 16
const ahead = 80

// This many lines are read with no calls, so that the loop's values can stay in registers.
const run_size = 128
const recent_bits = 9

// A run that starts by here can number its events and names in 32 bits.
const last_run_start = (1 << 32) - 1 - 2 * run_size

const alloc_head = "alloc ".bytes.load_le64_padded()
const store_head = "store ".bytes.load_le64_padded()
const root_head = "root r".bytes.load_le64_padded()
const annotation_head = " # dead:".bytes.load_le64(0)
const null_word = "null".bytes.load_le32(0)

// Sixteen of these, starting at a number's length, keep the value of each of its digits.
const digit_masks: [u8; 32] = [
  0, 0, 0, 0, 0, 0, 0, 0, 0, 0, 0, 0, 0, 0, 0, 0,
  15, 15, 15, 15, 15, 15, 15, 15, 15, 15, 15, 15, 15, 15, 15, 15,
]

type Column = Int where 0 <= it <= 68

// An id with leading zeros, and the value of a digit in each byte.
data Digits { high: u64, low: u64 }

// No id has these digits.
const no_digits = Digits { high: u64.max_value(), low: u64.max_value() }

// It can only be used for one window, since it remembers that window's names.
pub type Scanner {
  // For each value of `slot`, the last id that had it, and that id's name.
  recent_ids: [Digits; 1 << recent_bits] = [no_digits; 1 << recent_bits],
  recent_names: [Name; 1 << recent_bits] = [null_name; 1 << recent_bits],

  // What the current run will add to the events. Each new id has 16 bytes, and a line has up to
  // two.
  steps: [Step; run_size] = [Step { kind: :alloc }; run_size],
  ends: [Int; run_size] = [0; run_size],
  newborns: [Newborn; run_size] = [Newborn {}; run_size],
  new_ids: [u8; 32 * run_size] = [0; 32 * run_size],
}

pub fn Scanner.new() -> Scanner { Scanner {} }

inline fn slot(low_digits: u64) -> Int {
  Int((low_digits *% 0x9e37_79b9_7f4a_7c15) >> (64 - recent_bits))
}

// Call this for an id that's allocated by a line that the scanner didn't read.
pub fn Scanner.forget(edit self, id: u64) {
  var low: u64 = 0, rest = id
  for _ in 0..8 {
    low = (low << 8) | (rest % 10)
    rest /= 10
  }

  @recent_ids[slot(low)] = no_digits
}

// Reads lines from `start` for as long as it can, and returns where it stopped. It stops at any
// line that has a CR or may be annotated.
pub simd fn Scanner.scan(edit self, text: [u8], start: Size, edit events: Events) -> Size {
  proved require start <= text.size, events.stores <= events.count()
  claim never panics
  claim start <= result <= text.size, events.stores <= events.count()

  var at: Size = start
  if at < behind { return at }
  loop {
    invariant start <= at <= text.size, events.stores <= events.count()

    if max(events.count(), events.ids.size) > last_run_start { return at }
    first_event = u32(events.count())
    first_name = Name(events.ids.size)
    var count = 0, names = 0, births = 0, roots = 0
    while count < run_size and at <= text.size - ahead {
      around = text[at - behind..at + ahead]
      line = around[behind..]
      head = line.load_le64(0) & 0xffff_ffff_ffff

      // The first three bytes after the head that aren't digits. This sum takes the digits to the
      // ten largest values of an i8.
      first = masks.bitmask_x64(k => i8.wrap(line[k] +% 70) < 118) & ~0x3f
      second = masks.clear_first_set_bit(first)
      third = masks.clear_first_set_bit(second)
      a = masks.first_set_bit(first)
      b = masks.first_set_bit(second)
      if line[a] != ' ' { break }

      var end: Size = 0
      if head == store_head {
        owner = long_digits(around, 6, a) else break
        place = short_number(around, a + 1, b) else break
        if line[b] != ' ' { break }
        c = masks.first_set_bit(third)
        if long_digits(around, b + 1, c) is some(target) {
          end = end_of_line(text, at, line, c) else break
          owner_name = @name(owner, first_name, edit names)
          target_name = @name(target, first_name, edit names)
          @steps[count] = Step { kind: :store, owner: owner_name, target: target_name, place }
        } else {
          if line.load_le32(b + 1) != null_word { break }
          end = end_of_line(text, at, line, b + 5) else break
          owner_name = @name(owner, first_name, edit names)
          @steps[count] = Step { kind: :store, owner: owner_name, place }
        }
      } else if head == alloc_head {
        object = long_digits(around, 6, a) else break
        bytes = short_number(around, a + 1, b) else break
        if line.load_le16(b) != " r".bytes.load_le16(0) { break }
        c = masks.first_set_bit(masks.clear_first_set_bit(third))
        place = short_number(around, b + 2, c) else break
        end = end_of_line(text, at, line, c) else break
        name = @new_name(object, first_name, edit names)
        @steps[count] = Step { kind: :alloc, target: name, place }
        @newborns[births] = Newborn { name, event: first_event + u32(count), bytes }
        births += 1
      } else if head == root_head {
        place = short_number(around, 6, a) else break
        if long_digits(around, a + 1, b) is some(target) {
          end = end_of_line(text, at, line, b) else break
          name = @name(target, first_name, edit names)
          @steps[count] = Step { kind: :root, target: name, place }
        } else {
          if line.load_le32(a + 1) != null_word { break }
          end = end_of_line(text, at, line, a + 5) else break
          @steps[count] = Step { kind: :root, place }
        }

        roots += 1
      } else {
        break
      }

      @ends[count] = end
      count += 1
      at = end + 1
    }

    if count == 0 { return at }
    events.steps.extend(@steps[..count])
    events.ends.extend(@ends[..count])
    events.newborns.extend(@newborns[..births])
    events.stores += count - births - roots
    add_ids(@new_ids, names, edit events.ids)
    if count < run_size { return at }
  }
}

// `count` is how many new names the run has so far, and they start at `first_name`.
inline fn Scanner.name(edit self, id: Digits, first_name: Name, edit count: Int) -> Name {
  at = slot(id.low)
  if @recent_ids[at].low == id.low and @recent_ids[at].high == id.high { return @recent_names[at] }
  @new_name(id, first_name, edit count)
}

inline fn Scanner.new_name(edit self, id: Digits, first_name: Name, edit count: Int) -> Name {
  name = first_name + Name(count)
  @new_ids.store_le64(16 * count, id.high)
  @new_ids.store_le64(16 * count + 8, id.low)
  count += 1
  @recent_ids[slot(id.low)] = id
  @recent_names[slot(id.low)] = name
  name
}

// Turns the first `count` ids into numbers, two at a time, by joining their digits in pairs.
inline fn add_ids(digits: [u8; 32 * run_size], count: Int, edit ids: List<u64>) {
  first = ids.size
  ids.grow_by(count.round_up(2), 0)
  edit new = ids[first..]
  for at in 0..count by 2 {
    var ones = [u8(0); 32], twos = [i16(0); 16], fours = [i32(0); 8], eights = [u64(0); 4]
    row = digits[16 * at..16 * at + 32]
    for k in 0..32 { ones[k] = row[k] }
    for k in 0..16 { twos[k] = i16(ones[2 * k]) * 10 + i16(ones[2 * k + 1]) }
    for k in 0..8 { fours[k] = i32(twos[2 * k]) * 100 + i32(twos[2 * k + 1]) }
    for k in 0..4 {
      eights[k] = u64(u32.wrap(fours[2 * k])) * 10_000 + u64(u32.wrap(fours[2 * k + 1]))
    }

    for k in 0..2 {
      new[at + k] = eights[2 * k] * 100_000_000 + eights[2 * k + 1]
    }
  }

  ids.truncate(first + count)
}

// Finds the LF of the line at `start`, if only spaces and a comment come after the column.
inline fn end_of_line(text: [u8], start: Size, line: [u8], column: Int) -> Size? {
  if line[column] == '\n' { return start + column }
  var at: Size = start + column
  while at < text.size - 8 and text[at] == ' ' { at += 1 }
  if text[at] != '#' or text.load_le64(at - 1) == annotation_head { return none }
  at += 1
  while at <= text.size - 32 {
    block = text[at..at + 32]
    stops = masks.bitmask_x32(k => (block[k] == '\n') | (block[k] == '\r') | (block[k] == '#'))
    if stops != 0 {
      length = stops.trailing_zeros()
      return if block[length] == '\n' { at + length } else { none }
    }

    at += 32
  }

  none
}

// Each of these reads the digits between two columns, unless there are none or too many. It loads
// the bytes that end with the number, and clears those before it.
inline fn long_digits(around: [u8], start: Int, end: Column) -> Digits? {
  length = end - start
  if not 1 <= length <= 16 { return none }
  Digits {
    high: around.load_le64(behind + end - 16) & digit_masks.load_le64(length),
    low: around.load_le64(behind + end - 8) & digit_masks.load_le64(length + 8),
  }
}

// The products are meant to lose their high bits, which hold sums that aren't wanted.
inline fn short_number(around: [u8], start: Int, end: Column) -> u32? {
  length = end - start
  if 1 <= length <= 4 {
    digits = around.load_le32(behind + end - 4) & digit_masks.load_le32(12 + length)
    twos = ((digits *% (1 + (10 << 8))) >> 8) & 0x00ff_00ff
    return (twos *% (1 + (100 << 16))) >> 16
  }

  if not 1 <= length <= 8 { return none }
  digits = around.load_le64(behind + end - 8) & digit_masks.load_le64(8 + length)
  twos = ((digits *% (1 + (10 << 8))) >> 8) & 0x00ff_00ff_00ff_00ff
  fours = ((twos *% (1 + (100 << 16))) >> 16) & 0x0000_ffff_0000_ffff
  u32((fours *% (1 + (10_000 << 32))) >> 32)
}
