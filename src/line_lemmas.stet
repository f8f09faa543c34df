part of scanner

spec fn is_word(text: [u8], start: Int, end: Int) -> Bool {
  0 <= start < end <= text.size and every k in start..end { text[k] > '#' }
}

// Says that a comment starts at the hash, that it isn't an annotation, and that it has no other #,
// CR or LF before the end.
spec fn is_comment(text: [u8], hash: Int, end: Int) -> Bool {
  0 < hash < end <= text.size
    and text[hash] == '#'
    and not appears_at(text, "# dead:", hash)
    and every k in hash + 1..end { text[k] != '#' and text[k] != '\r' and text[k] != '\n' }
}

// Says that a line has only spaces and a comment from here on, if it has anything.
spec fn is_ending(text: [u8], from: Int, end: Int) -> Bool {
  0 <= from <= end < text.size
    and text[end] == '\n'
    and (from == end or any hash in from..end {
      is_comment(text, hash, end) and every k in from..hash { text[k] == ' ' }
    })
}

proof fn has_first_word(text: [u8], start: Int, space: Int, end: Int) {
  require is_word(text, start, space), space < end <= text.size, text[space] == ' '
  claim words_of(text[start..end]) == [text[start..space]] + words_of(text[space + 1..end])
}

proof fn has_last_word(text: [u8], start: Int, last: Int, end: Int) {
  require is_word(text, start, last), is_ending(text, last, end)
  claim words_of(text[start..end]) == [text[start..last]]
}

proof fn has_three_words(text: [u8], start: Int, a: Int, b: Int, last: Int, end: Int) {
  require is_word(text, start, a), is_word(text, a + 1, b), is_word(text, b + 1, last)
  require text[a] == ' ', text[b] == ' ', is_ending(text, last, end)
  claim words_of(text[start..end]) == [text[start..a], text[a + 1..b], text[b + 1..last]]
  claim is_tidy(text[start..end])

  has_first_word(text, a + 1, b, end)
  has_last_word(text, b + 1, last, end)
}

proof fn has_four_words(text: [u8], start: Int, a: Int, b: Int, c: Int, last: Int, end: Int) {
  require is_word(text, start, a),
    is_word(text, a + 1, b),
    is_word(text, b + 1, c),
    is_word(text, c + 1, last)
  require text[a] == ' ', text[b] == ' ', text[c] == ' ', is_ending(text, last, end)
  claim words_of(text[start..end])
    == [text[start..a], text[a + 1..b], text[b + 1..c], text[c + 1..last]]
  claim is_tidy(text[start..end])

  has_three_words(text, a + 1, b, c, last, end)
}
