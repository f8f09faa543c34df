import random

data BrokenDisk {}

// Cuts all of the input, which arrives a few bytes at a time.
fn runs_of(input: [u8], line_count: fn() -> Int?, block_size: BlockSize) -> List<List<u8>> {
  var cutter = Cutter(block_size), text = List<u8>(), runs = List<List<u8>>(), at = 0
  while not cutter.has_ended {
    cutter.next(edit text, line_count(), (edit into) => {
      piece = input[at..].first_items(min(into.size, 1 + at % 7))
      into[..piece.size].copy_from(piece)
      at += piece.size
      piece.size
    })

    runs.push(text)
  }

  runs
}

test "the runs are the input's lines, however it's cut" (seed: u64) {
  var rng = random.new(seed)
  lines = List.filled_by(rng.below(20), _ => "x".repeat(rng.below(12)))
  input = "{if rng.chance(0.5) { "\u{feff}" } else { "" }}{lines.join("\n")}."
  block_size = rng.between(1, 30)
  runs = runs_of(input, () => if rng.chance(0.5) { none } else { rng.between(1, 4) }, block_size)
  expect runs.flatten() == "{lines.join("\n")}.\n".bytes
  expect runs.all(run => run.is_empty() or run.ends_with("\n"))
}

test "a run has as many lines as were asked for" {
  runs = runs_of("a\nb\n\nd\ne\n", () => 2, each(1, 3, 100))
  expect runs.map(run => run.utf8_lossy()) == ["a\nb\n", "\nd\n", "e\n"]
}

test "a byte order mark is only dropped at the start" {
  expect runs_of("\u{feff}a\n\u{feff}b\n", () => 1, 100).flatten() == "a\n\u{feff}b\n".bytes
}

test "a last line is kept as it is, however odd" {
  expect runs_of("#\r", () => none, 100).flatten() == "#\r\r\n".bytes
  expect runs_of("\u{feff}", () => none, 100).flatten() == "\n".bytes
}

test "a failed read keeps the whole lines before it" {
  var cutter = Cutter(), text = List<u8>(), reads = 0
  expect cutter.next(edit text, 5, (edit into) => {
    reads += 1
    if reads > 1 { fail BrokenDisk {} }
    into[..3].copy_from("a\nb")
    3
  }) fails BrokenDisk {}

  expect text == "a\n".bytes and cutter.has_ended
}
