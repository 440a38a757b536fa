// A tally with narrow counts, for delays below 2^32. It's a ninth of a full one's size, and so has
// to refuse what it can't hold. A call that's refused changes nothing.

import ./buckets {
  BucketIndex, Delay, bucket_of, extremes, has_row, row_bit, row_size, rows_between,
}
import ./interval { Interval }
import ./row { NarrowCount, Row }
import ./stalls { Spacing, each_hidden, most_in_a_bucket }

const compact_rows = 26
const compact_buckets = compact_rows * row_size
const max_raw = (1 << 32) - 1
const max_estimated = (1 << 16) - 1

// No raw count is higher than `recorded`, and no estimated one is higher than `peak`. So a test of
// those two shows that a whole call will fit.
pub type Compact {
  recorded: u32 = 0,
  peak: u16 = 0,
  raw_rows: u64 = 0,
  estimated_rows: u64 = 0,
  raw: [u32; compact_buckets] = [0; compact_buckets],
  estimated: [u16; compact_buckets] = [0; compact_buckets],
}

pub inline fn Compact.new() -> Compact { Compact {} }

// Counts a delay that hides no requests.
pub inline fn Compact.count(edit self, bucket: BucketIndex) -> Bool {
  if bucket >= compact_buckets or @recorded == max_raw { return false }
  @recorded += 1
  @raw[bucket] += 1
  @raw_rows |= row_bit(bucket)
  true
}

pub simd fn Compact.record_all(edit self, delays: [Delay], spacing: Spacing?) -> Bool {
  (shortest, longest) = extremes(delays) else return true
  if bucket_of(longest) >= compact_buckets or delays.size > max_raw - @recorded { return false }

  if spacing is some(expected) and longest - expected >= expected {
    if delays.size * most_in_a_bucket(longest, expected) > max_estimated - @peak { return false }
    @estimated_rows |= rows_between(expected, longest)
    var peak = @peak  // In a local, no step waits for the last one's store.
    for delay in delays {
      each_hidden(delay, expected, (index, count) => {
        @estimated[index] += u16(count)
        peak = max(peak, @estimated[index])
      })
    }

    @peak = peak
  }

  @recorded += u32(delays.size)
  @raw_rows |= rows_between(shortest, longest)
  for delay in delays { @raw[bucket_of(delay)] += 1 }
  true
}

pub fn Compact.has_room_for(self, other: Compact) -> Bool {
  other.recorded <= max_raw - @recorded and other.peak <= max_estimated - @peak
}

// Moves every count into `sum`. That's several times quicker than moving them into an interval.
pub simd fn Compact.merge_into(edit self, edit sum: Compact) {
  require sum.has_room_for(self)

  for at in 0..compact_rows {
    start = at * row_size
    if has_row(@raw_rows, at) {
      for index in start..start + row_size { sum.raw[index] += replace(edit @raw[index], 0) }
    }

    if has_row(@estimated_rows, at) {
      for index in start..start + row_size {
        sum.estimated[index] += replace(edit @estimated[index], 0)
      }
    }
  }

  sum.recorded += replace(edit @recorded, 0)
  sum.peak += replace(edit @peak, 0)
  sum.raw_rows |= replace(edit @raw_rows, 0)
  sum.estimated_rows |= replace(edit @estimated_rows, 0)
}

// Moves every count into `interval`.
pub simd fn Compact.drain_into(edit self, edit interval: Interval) {
  // From the top, so that each histogram only grows once.
  for at in reverse 0..compact_rows {
    start = at * row_size
    var counts = [NarrowCount(0); row_size]
    if has_row(@raw_rows, at) {
      for column in 0..row_size { counts[column] = replace(edit @raw[start + column], 0) }
      interval.raw.add_row(at, Row.of(counts))
    }

    if has_row(@estimated_rows, at) {
      for column in 0..row_size { counts[column] = replace(edit @estimated[start + column], 0) }
      interval.estimated.add_row(at, Row.of(counts))
    }
  }

  (@recorded, @peak, @raw_rows, @estimated_rows) = (0, 0, 0, 0)
}

pub spec fn Compact.is_empty(self) -> Bool { @recorded == 0 and @peak == 0 }
