test "an earlier annotation is dropped, and other comments are kept" {
  expect without_annotation("root r0 1 # dead: 2 3") == "root r0 1"
  expect without_annotation("root r0 1  # why # dead: 2") == "root r0 1  # why"
  line = each("root r0 1", "root r0 1 # why", "root r0 1 # dead: code", "root r0 1#")
  expect without_annotation(line) == line
}

fn scanned(text: Str) -> Window {
  var window = Window { text: copy text.bytes }
  window.scan()
  window
}

test "a line loses one CR and one annotation, but a comment by itself is kept" {
  window = scanned("root r0 1\n # dead: 1\r\nroot r0 1 # dead: 2 # dead: 3\r\n\r\r\n")
  expect window.text == "root r0 1\n # dead: 1\nroot r0 1 # dead: 2\n\r\n".bytes
  expect window.events.size == 2 and window.line_count() == 4
}

test "each event has its line, and so does a mistake" {
  window = scanned("#\nroot r0 1\nroot r0 2\n\n\nroot r0 3\n\nroot\nroot r0 4\n")
  expect List.filled_by(4, event => window.line_of(event)) == [2, 3, 6, 8]
  expect window.text_of(2) == "root r0 3" and window.mistake == :bad_root
}
