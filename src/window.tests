import random
import ./trace { Allocation, RootChange, Store }

fn scanned(text: Str) -> Window {
  var window = Window { text: copy text.bytes }
  window.scan()
  window
}

test "a line loses one CR and one annotation, but a comment by itself is kept" {
  window = scanned("root r0 1\n # dead: 1\r\nroot r0 1 # dead: 2 # dead: 3\r\n\r\r\n")
  expect window.text == "root r0 1\n # dead: 1\nroot r0 1 # dead: 2\n\r\n".bytes
  expect window.events.size == 2 and window.line_count() == 4
}

test "each event has its line, and so does a mistake" {
  window = scanned("#\nroot r0 1\nroot r0 2\n\n\nroot r0 3\n\nroot\nroot r0 4\n")
  expect List.filled_by(4, event => window.line_of(event)) == [2, 3, 6, 8]
  expect window.text_of(2) == "root r0 3" and window.mistake == :bad_root
}

fn Window.event(self, index: Int) -> Event {
  PackedEvent { object, value, kind, .. } = @events[index]
  place = @unpack_place(index, @events[index].place)
  match kind {
    :alloc => :alloc(Allocation { object, bytes: Int(value), root: place })
    :store => :store(Store { object, field: place, target: value })
    :store_null => :store(Store { object, field: place, target: none })
    :root => :root(RootChange { root: place, target: value })
    :root_null => :root(RootChange { root: place, target: none })
  }
}

// A valid line whose numbers may have any length, with a byte or two changed now and then.
fn random_line(edit rng: random.Rng) -> List<u8> {
  forms = ["alloc L S rS", "store L S L", "store L S null", "root rS L", "root rS null"]
  endings = [" # a.c:S", "#", "  # a # b", " # dead: L", " # a # dead: S", " ", "\r", " #\r", " 1"]
  ending = if rng.chance(0.2) { endings[rng.below(endings.size)] } else { "" }
  var line = List<u8>()
  for byte in "{forms[rng.below(forms.size)]}{ending}".bytes {
    if byte is 'L' | 'S' {
      most = if rng.chance(0.1) { 20 } else if byte == 'L' { 16 } else { 8 }
      for _ in 0..rng.between(1, most) { line.push('0' + u8(rng.below(10))) }
    } else {
      line.push(byte)
    }
  }

  while rng.chance(0.2) {
    at = rng.below(line.size)
    odd = concat([" \t\r#/:0rn", [0, 0xb0]])
    match rng.below(3) {
      0 => line.insert(at, odd[rng.below(odd.size)])
      1 => line[at] = odd[rng.below(odd.size)]
      else => if line.size > 1 { line.remove(at) }
    }
  }

  line
}

test "the scanner reads each line as the plain parser does" (seed: u64) {
  var rng = random.new(seed)
  margin = "#".repeat(100)  // Without this, the line would be left to the plain parser.
  for _ in 0..100 {
    line = random_line(edit rng)
    var window = Window { text: concat([margin, "\n", line, "\n", margin, "\n"]) }
    window.scan()
    expected = trace.parse(line) catch mistake {
      expect window.mistake == mistake and window.events.is_empty()
      continue
    }

    expect window.mistake is none and window.line_count() == 3
    expect (if window.events.is_empty() { none } else { window.event(0) }) == expected
    if expected is not none { expect window.text_of(0) == tidied_line(line) }
  }
}
