// Works out what a nursery of one size would have promoted.
//
// It keeps no list of its objects. They're the ones that are small enough, and were born since its
// last collection.
part nursery_rules

import unicode
import ./origins { Origin }
import ./percentage { percentage }
import ./trace { ByteCount }

pub type Capacity = Int where it >= 1

// A capacity as the command line gives it.
pub data NurserySize { bytes: Capacity }

NurserySize is Shown {
  fn text(self) -> Text { "{@bytes}" }
}

pub NurserySize is FromText {
  misfit = "has to be from 1 to 2^63 - 1 bytes, such as 4096, 512K, 4M or 1G"

  fn read(text: Str) -> NurserySize? { NurserySize { bytes: try parse_capacity(text) } }
}

fn parse_capacity(text: Str) -> Capacity? {
  (digits, unit) = match text.bytes.last() {
    some('K') => (text.trim_suffix("K"), 1 << 10)
    some('M') => (text.trim_suffix("M"), 1 << 20)
    some('G') => (text.trim_suffix("G"), 1 << 30)
    else => (text, 1)
  }

  Capacity.of(try digits.parse_digits(10)?.checked_mul(unit))
}

pub type Nursery {
  pub readonly capacity: Capacity,

  // The room that's taken, by dead objects as well as live ones.
  used: ByteCount = 0,
  pub readonly collections: Size = 0,

  // The last collection came just before this event.
  emptied_at: Int = 0,
  died_young: ByteCount = 0,
  pub readonly promoted: ByteCount = 0,
  too_large: ByteCount = 0,
  pub readonly still_young: ByteCount = 0,
  worst: ByteCount = 0,
}
  // It's never overfull, and no collection promotes more than it can hold.
  claim @still_young <= @used <= @capacity, @worst <= @capacity

pub fn Nursery.new(capacity: Capacity) -> Nursery {
  claim result.stands_for(Plain { capacity }), result.classified_bytes() == 0

  Nursery { capacity }
}

// Says whether a live object is in the nursery.
pub fn Nursery.has(self, object: Origin) -> Bool {
  object.bytes <= @capacity and object.birth.events >= @emptied_at
}

// Births and deaths have to come in order. An allocation comes before the deaths that it causes.
pub fn Nursery.add_birth(edit self, object: Origin) {
  claim @classified_bytes() == (old self).classified_bytes() + object.bytes
  claim @follows_birth(old self, object)
  claim every plain: Plain {
    if (old self).stands_for(plain) and object.birth.events > plain.last_birth {
      @stands_for(plain.after_birth(object))
    }
  }

  if object.bytes > @capacity {
    @too_large += object.bytes
    return
  }

  if object.bytes > @capacity - @used { @collect(object.birth.events) }
  @used += object.bytes
  @still_young += object.bytes
}

fn Nursery.collect(edit self, event: Int) {
  @collections += 1
  @emptied_at = event
  @promoted += @still_young
  @worst = max(@worst, @still_young)
  @still_young = 0
  @used = 0
}

pub fn Nursery.add_death(edit self, object: Origin) {
  claim @classified_bytes() == (old self).classified_bytes()
  claim @follows_death(old self, object)
  claim every plain: Plain {
    if (old self).stands_for(plain) and plain.is_alive(object) {
      @stands_for(plain.after_death(object))
    }
  }

  if not @has(object) { return }
  @still_young -= object.bytes
  @died_young += object.bytes
}

// The part of a nursery's bytes that some of its objects have, such as one site's.
//
// A collection doesn't visit the shares, since there may be many. Each finds out when it's next
// used.
pub type Share {
  pub readonly died_young: ByteCount = 0,

  // These were so when the nursery had been collected this many times.
  pub readonly collections: Size = 0,
  promoted: ByteCount = 0,
  still_young: ByteCount = 0,
}

pub fn Share.new() -> Share { Share {} }

pub fn Share.promoted_from(self, nursery: Nursery) -> ByteCount {
  claim result == @promoted_after(nursery.collections)

  if @collections < nursery.collections { @promoted + @still_young } else { @promoted }
}

fn Share.catch_up(edit self, nursery: Nursery) {
  if @collections == nursery.collections { return }
  @collections = nursery.collections
  @promoted += replace(edit @still_young, 0)
}

// The nursery has to have been told first.
pub fn Share.add_birth(edit self, nursery: Nursery, object: Origin) {
  if object.bytes > nursery.capacity { return }
  @catch_up(nursery)
  @still_young += object.bytes
}

pub fn Share.add_death(edit self, nursery: Nursery, object: Origin) {
  if not nursery.has(object) { return }
  @catch_up(nursery)
  @still_young -= object.bytes
  @died_young += object.bytes
}

pub fn survival(promoted: ByteCount, died_young: ByteCount) -> Text {
  if promoted + died_young == 0 { return "-" }
  percentage(promoted, promoted + died_young)
}

pub fn table_of(nurseries: [Nursery]) -> Text {
  var rows: List<List<Text>> = [
    [
      "size", "collections", "died young", "promoted", "too large", "still young", "worst",
      "survival",
    ],
  ]

  for each in nurseries {
    rows.push([
      each.capacity.with_commas(),
      each.collections.with_commas(),
      each.died_young.with_commas(),
      each.promoted.with_commas(),
      each.too_large.with_commas(),
      each.still_young.with_commas(),
      each.worst.with_commas(),
      survival(each.promoted, each.died_young),
    ])
  }

  "Nurseries, in bytes\n{unicode.format_table(rows, [:right; 8])}"
}
