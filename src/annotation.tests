fn without_annotation(line: Str) -> Text {
  var output = List<u8>()
  add_without_annotations(edit output, line)
  expect has_annotation(line) == (output != line.bytes)
  output.utf8_lossy()
}

test "an earlier annotation is dropped, and other comments are kept" {
  expect without_annotation("root r0 1 # dead: 2 3") == "root r0 1"
  expect without_annotation("root r0 1  # why # dead: 2") == "root r0 1  # why"
  line = each("root r0 1", "root r0 1 # why", "root r0 1 # dead: code", "root r0 1#")
  expect without_annotation(line) == line
}

fn expect_written(id: ObjectId) {
  var output = List<u8>()
  add_id(edit output, id)
  expect output == " {id}".bytes
}

test "an id of any length is written in decimal" (bits: u64) {
  for shift in 0..64 { expect_written(bits >> shift) }
}

test "so are the ids beside each power of ten" {
  for power in 0..20 {
    for offset in 0..3 { expect_written(u64(10).pow(power) + u64(offset) - 1) }
  }
}
