test "an earlier annotation is dropped, and other comments are kept" {
  expect without_annotation("root r0 1 # dead: 2 3") == "root r0 1"
  expect without_annotation("root r0 1  # why # dead: 2") == "root r0 1  # why"
  line = each("root r0 1", "root r0 1 # why", "root r0 1 # dead: code", "root r0 1#")
  expect without_annotation(line) == line
}
