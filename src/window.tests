import random
import ./events { null_name }
import ./trace { Allocation, RootChange, Store }

fn scanned(text: Str) -> Window {
  var window = Window { text: copy text.bytes }
  window.scan()
  window
}

test "a line loses one CR and its annotations, but a comment by itself is kept" {
  window = scanned("root r0 1\n # dead: 1\r\nroot r0 1 # dead: 2 # dead: 3\r\n\r\r\n")
  expect window.text == "root r0 1\n # dead: 1\nroot r0 1\n\r\n".bytes
  expect window.events.count() == 2 and window.line_count() == 4
}

test "an annotation is dropped after any number of spaces, whoever reads the line" {
  margin = each("", "{"#".repeat(100)}\n")
  spaces = " ".repeat(each(0..4))
  expect scanned("{margin}root r0 1{spaces} # dead: 2\n{margin}").text
    == "{margin}root r0 1{spaces}\n{margin}".bytes
}

test "each event has its line, and so does a mistake" {
  window = scanned("#\nroot r0 1\nroot r0 2\n\n\nroot r0 3\n\nroot\nroot r0 4\n")
  expect List.filled_by(4, event => window.line_of(event)) == [2, 3, 6, 8]
  expect window.text_of(2) == "root r0 3" and window.mistake == :bad_root
}

fn Window.event(self, index: Int) -> Event {
  step = @events.steps[index]
  place = @unpack_place(index, step.place)
  id = @events.ids[step.target]
  target = if step.target == null_name { none } else { id }
  match step.kind {
    :alloc => {
      newborn = @events.newborns.first_where(each => each.event == index) else panic("it's listed")
      expect newborn.name == step.target
      :alloc(Allocation { object: id, bytes: newborn.bytes, root: place })
    }
    :store => :store(Store { object: @events.ids[step.owner], field: place, target })
    :root => :root(RootChange { root: place, target })
  }
}

// A valid line whose numbers may have any length, with a byte or two changed now and then.
fn random_line(edit rng: random.Rng) -> List<u8> {
  forms = ["alloc L S rS", "store L S L", "store L S null", "root rS L", "root rS null"]
  pieces = [" # a.c:S", "#", "  # a # b", " # dead: L", " # dead:", " ", "\r", " #\r", " 1"]
  var ending = ""
  while rng.chance(0.4) {
    ending.add(pieces[rng.below(pieces.size)])
    if rng.chance(0.1) { ending.add(["x", " "][rng.below(2)].repeat(rng.below(100))) }
  }

  var line = List<u8>()
  for byte in "{forms[rng.below(forms.size)]}{ending}".bytes {
    if byte is 'L' | 'S' {
      most = if rng.chance(0.1) { 20 } else if byte == 'L' { 16 } else { 8 }
      for _ in 0..rng.between(1, most) { line.push('0' + u8(rng.below(10))) }
    } else {
      line.push(byte)
    }
  }

  while rng.chance(0.2) {
    at = rng.below(line.size)
    odd = concat([" \t\r#/:0rn", [0, 0xb0]])
    match rng.below(3) {
      0 => line.insert(at, odd[rng.below(odd.size)])
      1 => line[at] = odd[rng.below(odd.size)]
      else => if line.size > 1 { line.remove(at) }
    }
  }

  line
}

test "the scanner reads each line as the plain parser does" (seed: u64) {
  var rng = random.new(seed)
  margin = "#".repeat(100)  // Without this, the line would be left to the plain parser.
  for _ in 0..100 {
    line = random_line(edit rng)
    var window = Window { text: concat([margin, "\n", line, "\n", margin, "\n"]) }
    window.scan()
    tidy = tidied(concat([line, "\n"]))
    expected = trace.parse(tidy[..tidy.size - 1]) catch mistake {
      expect window.mistake == mistake and window.events.count() == 0
      continue
    }

    expect window.mistake is none and window.line_count() == 3
    expect (if window.events.count() == 0 { none } else { window.event(0) }) == expected
    if expected is not none { expect concat([window.text_of(0), "\n"]) == tidy }
  }
}

test "no name is used after its id is allocated again, whoever reads the lines" (seed: u64) {
  var rng = random.new(seed), lines = List<Text>()

  // Those with the same last eight digits compete for one place among the recent ids.
  ids = [
    "0",
    "7",
    "007",
    "8",
    "100000007",
    "200000007",
    "123456789012345",
    "00000000000000000007",
    "{1 << 60}",
  ]
  pool = ids[..rng.between(1, ids.size)]
  for _ in 0..rng.below(400) {
    (a, b) = (pool[rng.below(pool.size)], pool[rng.below(pool.size)])
    forms = ["alloc {a} 8 r0", "store {a} 0 {b}", "store {a} 0 null", "root r0 {a}"]
    lines.push("{if rng.chance(0.01) { " " } else { "" }}{forms[rng.below(forms.size)]}\n")
  }

  window = scanned(lines.join(""))
  expect window.events.stores == lines.count(line => line.contains("store"))
  var last_name = null_name, allocated = Map<u64, u32>()
  for index, step in window.events.steps {
    expect window.event(index) == trace.parse(lines[index].trim())
    if step.kind is :alloc {
      expect step.target == last_name + 1
      allocated[window.events.ids[step.target]] = step.target
    }

    for name in [step.owner, step.target] {
      if name == null_name { continue }
      expect (allocated.get(window.events.ids[name]) else null_name) <= name <= last_name + 1
      last_name = max(last_name, name)
    }
  }

  expect window.events.count() == lines.size and window.events.ids.size == last_name + 1
}

// For src/memory.tests.
pub fn footprint(window: Window) -> Int {
  Events { steps, ids, newborns, ends, .. } = window.events
  steps.size + ids.size + newborns.size + ends.size + window.large_places.size + window.fillers.size
}
