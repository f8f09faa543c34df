// Writes the comments that say which objects died at a line, and recognizes them again.
import ./trace { ObjectId }

const marker = " # dead:"
const id_list = ascii_set(" 0123456789")

// An object that died at an event of the window. `born` counts events from the start of the trace.
pub data Obituary { object: ObjectId, born: Int, event: Int }

// An annotated trace can be edited and read again, and its old annotations may no longer be true.
pub fn without_annotation(line: [u8]) -> [u8] {
  at = line.find_last('#') else return line
  before = line[..at].strip_suffix(" ") else return line
  ids = line[before.size..].strip_prefix(marker) else return line
  if ids.skip(0, id_list) == ids.size { before } else { line }
}

// Writes the text, with the objects that died at each event, oldest first. `ends` says where each
// event's line ends, and the obituaries have to come latest death first.
pub simd fn annotate(text: [u8], ends: [Int], edit obituaries: [Obituary], edit output: List<u8>) {
  output.clear()
  var copied = 0, left = obituaries.size
  while left > 0 {
    event = obituaries[left - 1].event
    var first = left - 1, is_sorted = true
    while first > 0 and obituaries[first - 1].event == event {
      is_sorted &= obituaries[first - 1].born < obituaries[first].born
      first -= 1
    }

    if not is_sorted { obituaries[first..left].sort_with((a, b) => a.born < b.born) }
    output.extend(text[copied..ends[event]])
    output.extend(marker)
    for each in obituaries[first..left] { add_id(edit output, each.object) }
    copied = ends[event]
    left = first
  }

  output.extend(text[copied..])
}

// Each number below 10,000 as four digits.
const four_digits = List.filled_by(10_000, n => n.zero_pad(4).bytes.load_le32(0))

inline fn eight_digits(number: u32) -> u64 {
  require number < 100_000_000

  u64(four_digits[number / 10_000]) | (u64(four_digits[number % 10_000]) << 32)
}

// Adds a space and the id. It's quickest for an address, which has from 9 to 15 digits.
inline fn add_id(edit output: List<u8>, id: ObjectId) {
  if 100_000_000 <= id < 1_000_000_000_000_000 {
    high = eight_digits(u32(id / 100_000_000))

    // The last of its leading zeros becomes the space.
    dropped = (high & 0x0f0f_0f0f_0f0f_0f0f).trailing_zeros() / 8 - 1
    output.put_le64((high >> (8 * dropped)) - ('0' - ' '))
    output.truncate(output.size - dropped)
    output.put_le64(eight_digits(u32(id % 100_000_000)))
  } else if Int.of(id) is some(number) {
    output.push(' ')
    output.extend_number(number, 10)
  } else {
    output.extend(" {id}")
  }
}
