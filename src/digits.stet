part of scanner

// Turns digits into numbers, several at a time.

// Sixteen of these, starting at a number's length, keep the value of each of its digits.
const digit_masks: [u8; 32] = [
  0, 0, 0, 0, 0, 0, 0, 0, 0, 0, 0, 0, 0, 0, 0, 0,
  15, 15, 15, 15, 15, 15, 15, 15, 15, 15, 15, 15, 15, 15, 15, 15,
]

// An id with leading zeros, and the value of a digit in each byte.
data Digits { high: u64, low: u64 }

spec fn Digits.bytes(self) -> [u8] {
  claim result.size == 16
  claim every k in 0..8 {
    result[k] == byte_of(@high, k) and result[k + 8] == byte_of(@low, k)
  }

  range_list(0, 8).map(k => byte_of(@high, k)) + range_list(0, 8).map(k => byte_of(@low, k))
}

spec fn Digits.value(self) -> Int { number_from(@bytes()) }

spec fn is_id(digits: Digits) -> Bool { digits != no_digits and digits.value() < 1 << 64 }

// The number that has these digits.
spec fn number_from(digits: [u8]) -> Int {
  claim result >= 0

  if digits.size == 0 {
    0
  } else {
    10 * number_from(digits[..digits.size - 1]) + digits[digits.size - 1]
  }
}

spec fn are_digits(text: [u8], start: Int, end: Int) -> Bool {
  every k in start..end { 0 <= k < text.size and '0' <= text[k] <= '9' }
}

// Says that these are the values of a word's digits, after some zeros.
spec fn is_padded(digits: [u8], word: [u8]) -> Bool {
  zeros = digits.size - word.size
  zeros >= 0
    and (every k in 0..zeros { digits[k] == 0 })
    and every k, byte in word { '0' <= byte <= '9' and digits[zeros + k] == byte - '0' }
}

proof fn padding_adds_nothing(digits: [u8], word: [u8]) {
  require is_padded(digits, word)
  decreases digits.size
  claim number_from(digits) == value_of_digits(word, 10)
  claim number_from(digits) < pow10(digits.size)

  if digits.size > 0 {
    padding_adds_nothing(digits[..digits.size - 1], word[..max(word.size - 1, 0)])
  }
}

// No id has these digits.
const no_digits = Digits { high: u64.max_value(), low: u64.max_value() }

// Each of these reads the digits between two columns, unless there are none or too many. It loads
// the bytes that end with the number, and clears those before it.
inline fn long_digits(around: [u8], start: Int, end: Column) -> Digits? {
  proved require are_digits(around, behind + start, behind + end)
  claim if result is some(id) {
    start < end and is_number(around[behind + start..behind + end], id.value()) and is_id(id)
  }

  length = end - start
  if not 1 <= length <= 16 { return none }
  id = Digits {
    high: last_digits(around, end - 8, length),
    low: last_digits(around, end, length + 8),
  }

  proof padding_adds_nothing(id.bytes(), around[behind + start..behind + end])
  id
}

// Loads the eight bytes before a column, and keeps the low half of the last `count - 8` of them.
inline fn last_digits(around: [u8], end: Int, count: Int) -> u64 {
  claim 0 <= behind + end - 8, behind + end <= around.size
  claim every k in 0..8 {
    byte_of(result, k) == if count + k >= 16 { around[behind + end - 8 + k] % 16 } else { 0 }
  }

  (bytes, mask) = (around.load_le64(behind + end - 8), digit_masks.load_le64(count))
  proof loaded_word_has_bytes(around, behind + end - 8)
  proof loaded_word_has_bytes(digit_masks, count)
  prove every k in 0..8 {
    byte_of(bytes & mask, k) == byte_of(bytes, k) & byte_of(mask, k)
  }

  bytes & mask
}

inline fn short_number(around: [u8], start: Int, end: Column) -> u32? {
  proved require are_digits(around, behind + start, behind + end)
  claim if result is some(number) {
    start < end and is_number(around[behind + start..behind + end], number)
  }

  length = end - start
  if 1 <= length <= 4 {
    digits = u32(last_digits(around, end, length + 8) >> 32)
    proof padding_adds_nothing(
      range_list(0, 4).map(k => byte_of(digits, k)),
      around[behind + start..behind + end],
    )
    return join_four(digits)
  }

  if not 1 <= length <= 8 { return none }
  digits = last_digits(around, end, length + 8)
  proof padding_adds_nothing(
    range_list(0, 8).map(k => byte_of(digits, k)),
    around[behind + start..behind + end],
  )
  join_eight(digits)
}

// The products in these are meant to lose their high bits, which hold sums that aren't wanted.
inline fn join_four(digits: u32) -> u32 {
  proved require every k in 0..4 { byte_of(digits, k) <= 9 }
  claim result == number_from(range_list(0, 4).map(k => byte_of(digits, k))) by {
    unfold number_from(range_list(0, 4).map(k => byte_of(digits, k))) 5
  }

  twos = ((digits *% (1 + (10 << 8))) >> 8) & 0x00ff_00ff
  (twos *% (1 + (100 << 16))) >> 16
}

inline fn join_eight(digits: u64) -> u32 {
  proved require every k in 0..8 { byte_of(digits, k) <= 9 }
  claim result == number_from(range_list(0, 8).map(k => byte_of(digits, k)))

  twos = ((digits *% (1 + (10 << 8))) >> 8) & 0x00ff_00ff_00ff_00ff
  prove every k in 0..4 {
    byte_of(twos, 2 * k) == 10 * byte_of(digits, 2 * k) + byte_of(digits, 2 * k + 1)
  }

  join_halves(join_pairs(twos))
}

inline fn join_pairs(twos: u64) -> u64 {
  proved require twos & 0x00ff_00ff_00ff_00ff == twos
  claim result & 0xffff_ffff == 100 * byte_of(twos, 0) + byte_of(twos, 2)
  claim result >> 32 == 100 * byte_of(twos, 4) + byte_of(twos, 6)

  ((twos *% (1 + (100 << 16))) >> 16) & 0x0000_ffff_0000_ffff
}

inline fn join_halves(fours: u64) -> u32 {
  proved require fours & 0xffff_ffff < 10_000, fours >> 32 < 10_000
  claim result == 10_000 * Int(fours & 0xffff_ffff) + Int(fours >> 32)

  u32((fours *% (1 + (10_000 << 32))) >> 32)
}

// Turns the first `count` ids into numbers, two at a time, by joining their digits in pairs.
inline fn add_ids(digits: [u8; 32 * run_size], count: Int, edit ids: List<u64>) {
  proved require 0 <= count <= 2 * run_size
  claim ids.size == old ids.size + count and ids[..old ids.size] == old ids
  claim every id in 0..count {
    ids[old ids.size + id] == number_from(digits[16 * id..16 * id + 16])
  }

  first = ids.size
  ids.grow_by(count.round_up(2), 0)
  edit new = ids[first..]
  for at in 0..count by 2 {
    pair = join_two_ids(digits[16 * at..16 * at + 32])
    for k in 0..2 { new[at + k] = pair[k] }
  }

  ids.truncate(first + count)
}

inline fn join_two_ids(row: [u8]) -> [u64; 2] {
  proved require row.size == 32
  claim result[0] == number_from(row[..16])
  claim result[1] == number_from(row[16..]) by { unfold number_from(row[16..]) 17 }

  var ones = [u8(0); 32], twos = [i16(0); 16], fours = [i32(0); 8], eights = [u64(0); 4]
  for k in 0..32 { ones[k] = row[k] }
  for k in 0..16 { twos[k] = i16(ones[2 * k]) * 10 + i16(ones[2 * k + 1]) }
  for k in 0..8 { fours[k] = i32(twos[2 * k]) * 100 + i32(twos[2 * k + 1]) }
  for k in 0..4 {
    eights[k] = u64(u32.wrap(fours[2 * k])) * 10_000 + u64(u32.wrap(fours[2 * k + 1]))
  }

  [eights[0] * 100_000_000 + eights[1], eights[2] * 100_000_000 + eights[3]]
}
