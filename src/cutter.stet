// Cuts the input into runs of whole lines. Each line ends with LF, even the last.

// Small enough that a block, and all that's made from it, fits in one core's cache.
const default_block_size = 256 * 1024
const byte_order_mark: [u8; 3] = [0xef, 0xbb, 0xbf]

pub type BlockSize = Int where 1 <= it <= 1 << 30

pub type Cutter {
  block_size: BlockSize,

  // What has been read and not yet passed on is buffer[at..].
  buffer: List<u8> = [],
  at: Size = 0,
  is_at_start: Bool = true,
  pub readonly has_ended: Bool = false,
}

pub fn Cutter.new(block_size: BlockSize = default_block_size) -> Cutter { Cutter { block_size } }

pub fn is_whole_lines(text: [u8]) -> Bool { text.is_empty() or text[text.size - 1] == '\n' }

// Replaces the text with the next lines: as many as the count, or without one, about a block of
// them. `read` fills the start of a buffer and returns how much, which is 0 at the end of the
// input. If it fails, the text has the whole lines that came before the failure.
pub fn Cutter.next<E>(
  edit self,
  edit text: List<u8>,
  line_count: Int?,
  read: fn(edit [u8]) -> Int fails E,
) fails E {
  require not @has_ended
  claim is_whole_lines(text)

  {
    if line_count is some(count) {
      @add_lines(edit text, count, read)
    } else {
      @add_block(edit text, read)
    }
  } catch e {
    @has_ended = true
    text.truncate((text.find_last('\n') else -1) + 1)
    @finish(edit text)
    fail e
  }

  @finish(edit text)
}

fn Cutter.finish(edit self, edit text: List<u8>) {
  // A CR at the very end is part of its line, so it mustn't become half of a CR LF.
  if text.ends_with("\r") { text.push('\r') }
  if text.last() is some(byte) and byte != '\n' { text.push('\n') }
  if replace(edit @is_at_start, false) and text.starts_with(byte_order_mark) {
    text.remove_range(0, byte_order_mark.size)
  }
}

// Reads straight into the text, so that only the last, unfinished line has to be copied.
fn Cutter.add_block<E>(edit self, edit text: List<u8>, read: fn(edit [u8]) -> Int fails E) {
  var size = @buffer.size - @at
  text.grow_to(size, 0)
  text[..size].copy_from(@buffer[@at..])
  @buffer.clear()
  @at = 0
  while not @has_ended {
    @has_ended = not read_after(edit text, size, @block_size, read)
    if text[size..].find_last('\n') is some(last) {
      @buffer.extend(text[size + last + 1..])
      return text.truncate(size + last + 1)
    }

    size = text.size
  }
}

fn Cutter.add_lines<E>(
  edit self,
  edit text: List<u8>,
  count: Int,
  read: fn(edit [u8]) -> Int fails E,
) {
  text.clear()
  var left = count
  while not @has_ended {
    start = @at
    while left > 0 and @buffer[@at..].find('\n') is some(length) {
      @at += length + 1
      left -= 1
    }

    if left == 0 { return text.extend(@buffer[start..@at]) }
    text.extend(@buffer[start..])
    @buffer.clear()
    @at = 0
    @has_ended = not read_after(edit @buffer, 0, @block_size, read)
  }
}

// Replaces what's after `start`, without clearing it first. Returns false at the end of the input.
fn read_after<E>(
  edit bytes: List<u8>,
  start: Size,
  most: BlockSize,
  read: fn(edit [u8]) -> Int fails E,
) -> Bool {
  bytes.grow_to(start + most, 0)
  count = read(edit bytes[start..start + most]) catch e {
    bytes.truncate(start)
    fail e
  }

  bytes.truncate(start + count)
  count > 0
}
