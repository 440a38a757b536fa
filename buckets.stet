// Divides the delays into buckets that widen with the value. Each delay below 256 has a bucket to
// itself, and from there on each doubling is divided into 128 equal buckets.

// The buckets of one doubling make up a row.
pub const row_size = 128

// This is enough for every delay that an Int can hold.
pub const row_count = 57

pub const bucket_count = row_count * row_size

// A delay in whichever unit the program uses, such as nanoseconds.
pub type Delay = Int where 0 <= it

pub type BucketIndex = Int where 0 <= it < bucket_count
pub type RowIndex = Int where 0 <= it < row_count
pub type Column = Int where 0 <= it < row_size

// The delays from `low` to `high`, including both.
pub data Bucket { low: Delay, high: Delay }

pub fn bucket_of(delay: Delay) -> BucketIndex {
  claim low_of(result) <= delay <= high_of(result)

  // The shift keeps the delay's top eight bits. The 255 saves a branch for smaller delays.
  shift = (u64(delay) | 255).bit_width() - 8
  shift * row_size + (delay >> shift)
}

// A tally marks the rows that it has used in a mask, so that draining it can skip the rest.
pub inline fn has_row(mask: u64, at: RowIndex) -> Bool { (mask >> at) & 1 == 1 }

pub inline fn with_row(mask: u64, marked: RowIndex) -> u64 {
  claim every at: RowIndex { has_row(result, at) == (has_row(mask, at) or at == marked) } by bits

  mask | (u64(1) << marked)
}

pub inline fn with_rows(mask: u64, first: RowIndex, last: RowIndex) -> u64 {
  claim every at: RowIndex {
    has_row(result, at) == (has_row(mask, at) or first <= at <= last)
  } by bits

  mask | ((u64.max_value() <<% first) & (u64.max_value() >> (63 - last)))
}

pub inline fn row_of(delay: Delay) -> RowIndex { bucket_of(delay) / row_size }

// The shortest and longest of some delays, in one pass that's vectorized in a `simd` caller.
pub inline fn extremes(delays: [Delay]) -> (Delay, Delay)? {
  claim (result is none) == delays.is_empty()
  claim if result is some((shortest, longest)) {
    delays.has(longest) and every delay in delays { shortest <= delay <= longest }
  }

  var shortest = try delays.first(), longest = shortest
  for delay in delays {
    (shortest, longest) = (min(shortest, delay), max(longest, delay))
  }

  (shortest, longest)
}

pub fn bucket_at(index: BucketIndex) -> Bucket {
  claim every delay: Delay {
    (result.low <= delay <= result.high) == (bucket_of(delay) == index)
  } by {
    buckets_ascend(bucket_of(delay), index)
  }

  // A bucket's ends differ by less than 1 part in 128.
  claim result.low == result.high or 0 < (result.high - result.low) * 128 < result.low

  Bucket { low: low_of(index), high: high_of(index) }
}

pub fn low_of(index: BucketIndex) -> Delay {
  shift = shift_of(index)
  (index - shift * row_size) << shift
}

pub fn high_of(index: BucketIndex) -> Delay { low_of(index) + ((1 << shift_of(index)) - 1) }

// A bucket holds 2 to this power delays.
fn shift_of(index: BucketIndex) -> Int { max(index / row_size - 1, 0) }

// No two buckets overlap, so the bucket that contains a delay is the one that it's counted in.
pub proof fn buckets_ascend(earlier: BucketIndex, later: BucketIndex) {
  claim low_of(earlier) <= high_of(earlier)
  claim if earlier < later { high_of(earlier) < low_of(later) }
}

pub proof fn buckets_keep_order(delay: Delay) {
  claim every other: Delay {
    if other <= delay {
      bucket_of(other) <= bucket_of(delay)
    } else {
      bucket_of(other) >= bucket_of(delay)
    }
  } by {
    buckets_ascend(bucket_of(delay), bucket_of(other))
    buckets_ascend(bucket_of(other), bucket_of(delay))
  }
}

pub spec fn delays_in_bucket(delays: [Delay], index: Int) -> Int {
  delays.count(delay => bucket_of(delay) == index)
}
