// Writes the comments that say which objects died at a line, and recognizes them again.
import ./trace { ObjectId }

const marker = " # dead:"
const id_list = ascii_set(" \t\r0123456789")

// An object that died at an event of the window. `born` counts events from the start of the trace.
pub data Obituary { object: ObjectId, born: Int, event: Int }

// An annotated trace can be edited and read again, and its old annotations may no longer be true.
// Each # starts a new comment here, since a note may have been added after an annotation.
pub fn has_annotation(line: [u8]) -> Bool {
  comments = line.cut('#').1 else return false
  comments.split('#').any(comment => is_annotation(comment))
}

// The comment comes without its #.
fn is_annotation(comment: [u8]) -> Bool {
  ids = comment.strip_prefix(" dead:") else return false
  ids.skip(0, id_list) == ids.size
}

// An annotation at the end of the line also loses the space that `annotate` puts before it.
pub fn add_without_annotations(edit output: List<u8>, line: [u8]) {
  (event, comments) = line.cut('#')
  output.extend(event)
  var ends_with_annotation = false
  for comment in (comments else return).split('#') {
    ends_with_annotation = is_annotation(comment)
    if ends_with_annotation { continue }
    output.push('#')
    output.extend(comment)
  }

  if ends_with_annotation and output.ends_with(" ") { output.pop() }
}

// Writes the text, with the objects that died at each event, oldest first. `ends` says where each
// event's line ends, and the obituaries have to come latest death first.
pub simd fn annotate(text: [u8], ends: [Int], edit obituaries: [Obituary], edit output: List<u8>) {
  output.clear()
  var copied = 0, left = obituaries.size
  while left > 0 {
    event = obituaries[left - 1].event
    var first = left - 1, is_sorted = true
    while first > 0 and obituaries[first - 1].event == event {
      is_sorted &= obituaries[first - 1].born < obituaries[first].born
      first -= 1
    }

    if not is_sorted { obituaries[first..left].sort_with((a, b) => a.born < b.born) }
    output.extend(text[copied..ends[event]])
    output.extend(marker)
    for each in obituaries[first..left] { add_id(edit output, each.object) }
    copied = ends[event]
    left = first
  }

  output.extend(text[copied..])
}

// Each number below 10,000 as four digits.
const four_digits = List.filled_by(10_000, n => n.zero_pad(4).bytes.load_le32(0))

inline fn eight_digits(number: u32) -> u64 {
  require number < 100_000_000

  u64(four_digits[number / 10_000]) | (u64(four_digits[number % 10_000]) << 32)
}

// Adds a space and the id. It's quickest for an address, which has from 9 to 15 digits.
inline fn add_id(edit output: List<u8>, id: ObjectId) {
  if 100_000_000 <= id < 1_000_000_000_000_000 {
    high = eight_digits(u32(id / 100_000_000))

    // The last of its leading zeros becomes the space.
    dropped = (high & 0x0f0f_0f0f_0f0f_0f0f).trailing_zeros() / 8 - 1
    output.put_le64((high >> (8 * dropped)) - ('0' - ' '))
    output.truncate(output.size - dropped)
    output.put_le64(eight_digits(u32(id % 100_000_000)))
  } else if Int.of(id) is some(number) {
    output.push(' ')
    output.extend_number(number, 10)
  } else {
    output.extend(" {id}")
  }
}
