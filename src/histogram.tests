test bucket_of {
  0               => 0
  1               => 1
  3               => 2
  4               => 3
  Int.max_value() => 63
}

test "a histogram shows its empty buckets, and even a rare lifetime has a bar" {
  var histogram = Histogram()
  for _ in 0..2000 { histogram.add(3, 8) }
  histogram.add(8, 100)
  expect histogram.text("Lifetimes") == """
    Lifetimes
    from  to  objects   bytes  so far
       2   3    2,000  16,000   99.9%  ##############################
       4   7        0       0   99.9%
       8  15        1     100  100.0%  #

    """
}

test "the longest lifetime has a row" {
  var histogram = Histogram()
  histogram.add(Int.max_value(), 0)
  expect histogram.text("").contains("4,611,686,018,427,387,904  9,223,372,036,854,775,807")
}

expect Histogram().text("Lifetimes") == "Lifetimes: nothing died\n"
