// A tally with 16-bit counts, for delays below 2^32. It's 13 times smaller than a full one, and so
// has to refuse what it can't hold. A call that's refused changes nothing.

import ./buckets {
  BucketIndex, Delay, bucket_of, extremes, has_row, rows_between, row_bit, row_size,
}
import ./histogram { Histogram }
import ./interval { Interval }
import ./row { NarrowCount, Row }
import ./stalls { Spacing, each_hidden, most_in_a_bucket }

const compact_rows = 26
const compact_buckets = compact_rows * row_size
const max_count = 65_535

// No count is higher than `peak`, so one test shows that a whole call will fit.
pub type Compact { peak: u16 = 0, raw: Sheet = Sheet {}, estimated: Sheet = Sheet {} }

// One kind of sample.
type Sheet { used_rows: u64 = 0, counts: [u16; compact_buckets] = [0; compact_buckets] }

pub inline fn Compact.new() -> Compact { Compact {} }

// Counts a delay that hides no requests.
pub inline fn Compact.count(edit self, bucket: BucketIndex) -> Bool {
  if bucket >= compact_buckets or @peak == max_count { return false }
  @peak = max(@peak, @raw.add_in(bucket, 1))
  @raw.used_rows |= row_bit(bucket)
  true
}

pub simd fn Compact.record_all(edit self, delays: [Delay], spacing: Spacing?) -> Bool {
  (shortest, longest) = extremes(delays) else return true
  if bucket_of(longest) >= compact_buckets { return false }
  if delays.size * most_in_a_bucket(longest, spacing) > max_count - @peak { return false }

  var peak = @peak  // In a local, no step waits for the last one's store.
  @raw.used_rows |= rows_between(shortest, longest)
  for delay in delays { peak = max(peak, @raw.add_in(bucket_of(delay), 1)) }

  if spacing is some(expected) and longest - expected >= expected {
    @estimated.used_rows |= rows_between(expected, longest)
    for delay in delays {
      each_hidden(delay, expected, (index, count) => {
        peak = max(peak, @estimated.add_in(index, u16(count)))
      })
    }
  }

  @peak = peak
  true
}

// Returns the bucket's new count. The caller marks its row.
inline fn Sheet.add_in(edit self, index: BucketIndex, count: u16) -> u16 {
  @counts[index] += count
  @counts[index]
}

pub fn Compact.is_crowded(self) -> Bool { @peak > max_count / 2 }

pub fn Compact.has_room_for(self, other: Compact) -> Bool { other.peak <= max_count - @peak }

// Moves every count into `sum`. That's several times quicker than moving them into an interval.
pub fn Compact.merge_into(edit self, edit sum: Compact) {
  require sum.has_room_for(self)

  @raw.merge_into(edit sum.raw)
  @estimated.merge_into(edit sum.estimated)
  sum.peak += replace(edit @peak, 0)
}

simd fn Sheet.merge_into(edit self, edit sum: Sheet) {
  for at in 0..compact_rows {
    if not has_row(@used_rows, at) { continue }
    for index in at * row_size..(at + 1) * row_size {
      sum.counts[index] += @counts[index]
      @counts[index] = 0
    }
  }

  sum.used_rows |= replace(edit @used_rows, 0)
}

pub fn Compact.drain_into(edit self, edit interval: Interval) {
  @raw.drain_into(edit interval.raw)
  @estimated.drain_into(edit interval.estimated)
  @peak = 0
}

simd fn Sheet.drain_into(edit self, edit histogram: Histogram) {
  // From the top, so that the histogram only grows once.
  for at in reverse 0..compact_rows {
    if not has_row(@used_rows, at) { continue }
    var counts = [NarrowCount(0); row_size]
    for column in 0..row_size {
      counts[column] = replace(edit @counts[at * row_size + column], 0)
    }

    histogram.add_row(at, Row.of(counts))
  }

  @used_rows = 0
}

// Calls `visit` with the raw and estimated counts of each bucket that may have some.
pub inline fn Compact.each_bucket(self, visit: fn(BucketIndex, u16, u16)) {
  for at in 0..compact_rows {
    if not has_row(@raw.used_rows | @estimated.used_rows, at) { continue }
    for index in at * row_size..(at + 1) * row_size {
      visit(index, @raw.counts[index], @estimated.counts[index])
    }
  }
}

pub spec fn Compact.is_empty(self) -> Bool { @peak == 0 }
