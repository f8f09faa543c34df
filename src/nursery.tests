import ./origins { Time }

test parse_capacity {
  "1"                   => 1
  "007"                 => 7
  "1K"                  => 1024
  "4M"                  => 4_194_304
  "8589934591G"         => 0x7fff_ffff_c000_0000
  "9223372036854775807" => Int.max_value()
}

test "anything else isn't a size" {
  out_of_range = ["0", "0K", "9223372036854775808", "8589934592G", "17179869185G"]
  malformed = [
    "", "K", "-1", "+1", "1k", "1KB", "1KK", "1MK", "1T", "1.5M", "1_0", "1,024", " 1", "1 K",
    "0x10", "é",
  ]
  for text in out_of_range { expect parse_capacity(text) is none }
  for text in malformed { expect parse_capacity(text) is none }
}

test survival {
  0, 0                     => "-"
  0, 1                     => "0.0%"
  2, 1                     => "66.6%"
  0x7fff_ffff_ffff_fffe, 1 => "99.9%"
  Int.max_value(), 0       => "100.0%"
}

fn born(event: Int, bytes: Int) -> Origin { Origin { bytes, birth: Time { events: event } } }

test "a full nursery isn't collected until an object needs its room" {
  var nursery = Nursery(10)
  for event, bytes in [10, 0, 11] { nursery.add_birth(born(event + 1, bytes)) }
  expect nursery.collections == 0 and nursery.still_young == 10 and nursery.too_large == 11

  // A death frees no room.
  nursery.add_death(born(1, 10))
  nursery.add_birth(born(5, 1))
  expect nursery.collections == 1 and nursery.died_young == 10 and nursery.promoted == 0
}
