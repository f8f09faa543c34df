// Writes a portion of a whole to a tenth of a percent. It's rounded down, so only all of it is
// 100.0%.
pub fn percentage(portion: Int, whole: Int) -> Text {
  require 0 <= portion <= whole, whole > 0

  per_thousand = Int(i128(portion) * 1000 / whole)
  "{per_thousand / 10}.{per_thousand % 10}%"
}

test percentage {
  0, 1                                 => "0.0%"
  2, 3                                 => "66.6%"
  Int.max_value() - 1, Int.max_value() => "99.9%"
  7, 7                                 => "100.0%"
}
