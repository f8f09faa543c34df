test "each kind of event" {
  expect parse("alloc 7 24 r3") == :alloc(Allocation { object: 7, bytes: 24, root: 3 })
  expect parse("store 7 2 9") == :store(Store { object: 7, field: 2, target: 9 })
  expect parse("store 7 2 null") == :store(Store { object: 7, field: 2, target: none })
  expect parse("root r3 0") == :root(RootChange { root: 3, target: 0 })
  expect parse("root r3 null") == :root(RootChange { root: 3, target: none })
}

test "blanks and comments are ignored" {
  expect parse(each("", " \t", "# alloc 1 8 r0", "  #")) is none
  expect parse("\troot  r3\t4# why") == :root(RootChange { root: 3, target: 4 })
}

test "every number reads back" (object: u64, field: u64, root: u64, bytes: ByteCount) {
  expect parse("alloc {object} {bytes} r{root}") == :alloc(Allocation { object, bytes, root })
  expect parse("store {object} {field} {root}") == :store(Store { object, field, target: root })
}

test "a mistake says what was expected" {
  expect parse(each("free 1", "ALLOC 1 8 r0", "allocate 1 8 r0")) fails :unknown_event
  expect parse(each("alloc", "alloc -1 8 r0", "store null 0 1")) fails :bad_object
  expect parse(each("alloc 1", "alloc 1 -8 r0", "alloc 1 8k r0")) fails :bad_size
  expect parse(each("alloc 1 8", "alloc 1 8 0", "root r 1", "root r-1 1")) fails :bad_root
  expect parse(each("store 1", "store 1 next 2")) fails :bad_field
  expect parse(each("store 1 0", "store 1 0 # 2", "root r0 nil")) fails :bad_target
  expect parse("root r0 1 2") fails :extra_words
}

test "only blanks can follow a CR in a comment" {
  start = each("", "root r3 4", "root\rr3 4\r", "root")
  expect parse("{start}#{each("\rx", " a\r \t\r#", "\r\u{c}", "#\r\u{0}")}") fails :lone_cr
}

test "a number that's too large is refused" {
  expect parse("alloc 18446744073709551615 9223372036854775807 r0") succeeds
  expect parse("alloc 18446744073709551616 8 r0") fails :bad_object
  expect parse("alloc 1 9223372036854775808 r0") fails :bad_size
}
