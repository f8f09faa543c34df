// Counts objects and their bytes by lifetime, in buckets that double: 0, 1, 2 to 3, 4 to 7 and so
// on.
import unicode
import ./percentage { percentage }
import ./trace { ByteCount }

const bucket_count = 64
const bar_width = 30

pub type Lifetime = Int where it >= 0
type Bucket = Int where 0 <= it < bucket_count

// No sum of bytes can overflow, because the tracker refuses a trace whose allocations would.
pub data Tally { objects: Int = 0, bytes: ByteCount = 0 }

pub fn Tally.add(edit self, bytes: ByteCount) {
  @objects += 1
  @bytes += bytes
}

fn shortest(bucket: Bucket) -> Int {
  if bucket == 0 { 0 } else { 1 << (bucket - 1) }
}

fn longest(bucket: Bucket) -> Int { Int.max_value() >> (63 - bucket) }

fn bucket_of(lifetime: Lifetime) -> Bucket {
  // A lifetime is in its own bucket's range, and in no other.
  claim every bucket in 0..bucket_count {
    (bucket == result) == (shortest(bucket) <= lifetime <= longest(bucket))
  }

  u64(lifetime).bit_width()
}

pub type Histogram { buckets: [Tally; bucket_count] = [Tally {}; bucket_count] }

pub fn Histogram.new() -> Histogram { Histogram {} }

pub fn Histogram.add(edit self, lifetime: Lifetime, bytes: ByteCount) {
  // The object and its bytes are added to the bucket whose range has its lifetime, and to no other.
  claim every bucket, tally in @buckets {
    if shortest(bucket) <= lifetime <= longest(bucket) {
      tally.objects == (old @buckets)[bucket].objects + 1
        and tally.bytes == (old @buckets)[bucket].bytes + bytes
    } else {
      tally == (old @buckets)[bucket]
    }
  }

  @buckets[bucket_of(lifetime)].add(bytes)
}

pub fn Histogram.total(self) -> Tally {
  Tally {
    objects: @buckets.sum(tally => tally.objects),
    bytes: @buckets.sum(tally => Int(tally.bytes)),
  }
}

// Has a row for each bucket from the first that's used to the last, with a bar for its objects.
pub fn Histogram.text(self, title: Str) -> Text {
  first = @buckets.find_where(tally => tally.objects > 0) else return "{title}: nothing died\n"
  last = @buckets.find_last_where(tally => tally.objects > 0) else panic("the first is used")
  total = @total().objects
  most = @buckets.map(tally => tally.objects).max() else panic("there are buckets")

  var rows: List<List<Text>> = [["from", "to", "objects", "bytes", "so far"]], so_far = 0
  for bucket in first..=last {
    tally = @buckets[bucket]
    so_far += tally.objects
    rows.push([
      shortest(bucket).with_commas(),
      longest(bucket).with_commas(),
      tally.objects.with_commas(),
      tally.bytes.with_commas(),
      percentage(so_far, total),
      "#".repeat((tally.objects * bar_width).ceil_div(most)),
    ])
  }

  "{title}\n{unicode.format_table(rows, [:right, :right, :right, :right, :right])}"
}
