// A tally with narrow counts, for delays below 2^32. It's a ninth of a full one's size, and so has
// to refuse what it can't hold. A call that's refused changes nothing.

import ./buckets {
  BucketIndex, Column, Delay, RowIndex, bucket_of, delays_in_bucket, extremes, has_row, high_of,
  row_of, with_row, buckets_keep_order, row_size, with_rows,
}
import ./interval { Interval, View }
import ./row { NarrowCount, Row }
import ./stalls {
  Spacing, estimates_are_between, estimates_in_bucket, hidden_by, hidden_in_bucket,
  most_in_a_bucket, samples_in_bucket,
}

const compact_rows = 26
const compact_buckets = compact_rows * row_size
const max_raw = (1 << 32) - 1
const max_estimated = (1 << 16) - 1

// No raw count is higher than `recorded`, and no estimated one is higher than `peak`. So a test of
// those two usually shows that a whole call will fit.
pub type Compact {
  recorded: u32 = 0,
  peak: u16 = 0,
  raw_rows: u64 = 0,
  estimated_rows: u64 = 0,
  raw: [u32; compact_buckets] = [0; compact_buckets],
  estimated: [u16; compact_buckets] = [0; compact_buckets],
}
  claim every index in 0..compact_buckets {
    @raw[index] <= @recorded and @estimated[index] <= @peak
  }
  claim every view: View, index: BucketIndex {
    has_row(@used_rows(view), index / row_size) or @count_in(view, index) == 0
  }

pub inline fn Compact.new() -> Compact {
  claim result.is_empty()

  Compact {}
}

// Counts a delay that hides no requests.
pub inline fn Compact.count(edit self, bucket: BucketIndex) -> Bool {
  claim never panics
  claim result == (high_of(bucket) < 1 << 32 and old @recorded < max_raw)
  claim @recorded == old @recorded + Int(result)
  claim every view: View, index: BucketIndex {
    added = Int(result and view is :raw and index == bucket)
    @count_in(view, index) == (old self).count_in(view, index) + added
  }

  if bucket >= compact_buckets or @recorded == max_raw { return false }
  @recorded += 1
  @raw[bucket] += 1
  @raw_rows = with_row(@raw_rows, bucket / row_size)
  true
}

pub simd fn Compact.record_all(edit self, delays: [Delay], spacing: Spacing?) -> Bool {
  claim never panics
  claim terminates
  claim result == (old self).can_hold(delays, spacing)
  claim if result { @recorded == old @recorded + delays.size } else { identical(self, old self) }
  claim if result {
    every view: View, index: BucketIndex {
      @count_in(view, index)
        == (old self).count_in(view, index) + samples_in_bucket(delays, spacing, view, index)
    }
  }

  (shortest, longest) = extremes(delays) else return true
  if bucket_of(longest) >= compact_buckets or delays.size > max_raw - @recorded { return false }

  proof buckets_keep_order(shortest)
  proof buckets_keep_order(longest)
  if spacing is some(expected) and longest - expected >= expected {
    // The bound nearly always settles it, but it takes every delay to be the longest.
    surely_fit = i128(delays.size) * most_in_a_bucket(longest, expected) <= max_estimated - @peak
    if not (surely_fit or @estimates_fit(delays, expected)) { return false }

    @add_estimates(delays, expected, longest)
  }

  @recorded += u32(delays.size)
  @raw_rows = with_rows(@raw_rows, row_of(shortest), row_of(longest))
  for done, delay in delays {
    invariant every index in 0..compact_buckets {
      @raw[index] == (old self).raw[index] + delays_in_bucket(delays[..done], index)
    }

    @raw[bucket_of(delay)] += 1
  }

  true
}

// Tries the estimates on a copy of the counts, which is on the stack.
fn Compact.estimates_fit(self, delays: [Delay], spacing: Spacing) -> Bool {
  proved require every delay in delays { bucket_of(delay) < compact_buckets }
  claim terminates
  claim result == every index: BucketIndex {
    @count_in(:estimated, index) + estimates_in_bucket(delays, spacing, index) <= max_estimated
  }

  var trial = @estimated
  for done, delay in delays {
    invariant every index in 0..compact_buckets {
      trial[index] == @estimated[index] + estimates_in_bucket(delays[..done], spacing, index)
    }

    proof buckets_keep_order(delay)
    var hidden = hidden_by(delay, spacing)
    while hidden.has_more() {
      invariant hidden.spacing == spacing and every each in 0..compact_buckets {
        trial[each] + hidden.left_in(each)
          == @estimated[each] + estimates_in_bucket(delays[..done + 1], spacing, each)
      }

      decreases hidden.longest

      (index, count) = hidden.take_bucket()
      trial[index] = u16.of(i128(trial[index]) + count) else return false
    }
  }

  true
}

inline fn Compact.add_estimates(edit self, delays: [Delay], spacing: Spacing, longest: Delay) {
  proved require bucket_of(longest) < compact_buckets and every delay in delays { delay <= longest }
  proved require every index: BucketIndex {
    @count_in(:estimated, index) + estimates_in_bucket(delays, spacing, index) <= max_estimated
  }

  claim identical(@raw, old @raw) and @raw_rows == old @raw_rows and @recorded == old @recorded
  claim every index: BucketIndex {
    @count_in(:estimated, index)
      == (old self).count_in(:estimated, index) + estimates_in_bucket(delays, spacing, index)
  }

  proof buckets_keep_order(longest)
  proof estimates_are_between(delays, spacing, longest)
  @estimated_rows = with_rows(@estimated_rows, row_of(spacing), row_of(longest))
  var peak = @peak  // In a local, no step waits for the last one's store.
  for done, delay in delays {
    invariant every index in 0..compact_buckets {
      @estimated[index]
          == (old self).estimated[index] + estimates_in_bucket(delays[..done], spacing, index)
        and @estimated[index] <= peak
    }

    add_hidden(edit @estimated, edit peak, delay, spacing)
  }

  @peak = peak
}

inline fn add_hidden(
  edit estimated: [u16; compact_buckets],
  edit peak: u16,
  delay: Delay,
  spacing: Spacing,
) {
  proved require bucket_of(delay) < compact_buckets
  proved require every index in 0..compact_buckets {
    estimated[index] <= peak
      and estimated[index] + hidden_in_bucket(delay, spacing, index) <= max_estimated
  }

  claim terminates
  claim every index in 0..compact_buckets {
    estimated[index] == (old estimated)[index] + hidden_in_bucket(delay, spacing, index)
      and estimated[index] <= peak
  }

  proof buckets_keep_order(delay)
  var hidden = hidden_by(delay, spacing)
  while hidden.has_more() {
    invariant hidden.spacing == spacing and every each in 0..compact_buckets {
      estimated[each] + hidden.left_in(each)
          == (old estimated)[each] + hidden_in_bucket(delay, spacing, each)
        and estimated[each] <= peak
    }

    decreases hidden.longest

    (index, count) = hidden.take_bucket()
    estimated[index] = u16(estimated[index] + count)
    peak = max(peak, estimated[index])
  }
}

pub fn Compact.has_room_for(self, other: Compact) -> Bool {
  other.recorded <= max_raw - @recorded and other.peak <= max_estimated - @peak
}

// Adds every count to `sum`. That's several times quicker than adding them to an interval.
pub simd fn Compact.merge_into(self, edit sum: Compact) {
  require sum.has_room_for(self)
  claim every view: View, index: BucketIndex {
    sum.count_in(view, index) == (old sum).count_in(view, index) + @count_in(view, index)
  }

  // The views' counts have different widths, so each needs a vectorized loop of its own.
  for at in 0..compact_rows {
    invariant every each in 0..compact_buckets {
      added = if each < at * row_size { @raw[each] } else { 0 }
      sum.raw[each] == (old sum).raw[each] + added
    }

    if not has_row(@raw_rows, at) { continue }
    for index in at * row_size..(at + 1) * row_size { sum.raw[index] += @raw[index] }
  }

  for at in 0..compact_rows {
    invariant every each in 0..compact_buckets {
      added = if each < at * row_size { @estimated[each] } else { 0 }
      sum.estimated[each] == (old sum).estimated[each] + added
    }

    if not has_row(@estimated_rows, at) { continue }
    for index in at * row_size..(at + 1) * row_size { sum.estimated[index] += @estimated[index] }
  }

  // The sum's masks still mark every row that has a count, in both views.
  proof marks_merge(@raw_rows, sum.raw_rows)
  proof marks_merge(@estimated_rows, sum.estimated_rows)
  sum.recorded += @recorded
  sum.peak += @peak
  sum.raw_rows |= @raw_rows
  sum.estimated_rows |= @estimated_rows
}

pub fn Compact.add_to(self, edit interval: Interval) {
  claim every view: View, index: BucketIndex {
    interval.count_in(view, index) == (old interval).count_in(view, index) + @count_in(view, index)
  }

  // From the top, so that each histogram only grows once.
  for at in reverse 0..compact_rows {
    invariant every view: View, index: BucketIndex {
      added = if index / row_size >= at { @count_in(view, index) } else { 0 }
      interval.count_in(view, index) == (old interval).count_in(view, index) + added
    }

    if has_row(@raw_rows, at) { interval.raw.add_row(at, @row_at(:raw, at)) }
    if has_row(@estimated_rows, at) { interval.estimated.add_row(at, @row_at(:estimated, at)) }
  }
}

// This only touches the rows that were used, so it's quicker than making a new tally.
pub fn Compact.clear(edit self) {
  claim @is_empty()

  for at in 0..compact_rows {
    (start, end) = (at * row_size, (at + 1) * row_size)
    if has_row(@raw_rows, at) { @raw[start..end].fill(0) }
    if has_row(@estimated_rows, at) { @estimated[start..end].fill(0) }
  }

  (@recorded, @peak, @raw_rows, @estimated_rows) = (0, 0, 0, 0)
}

// Moves every count into `interval`.
pub fn Compact.drain_into(edit self, edit interval: Interval) {
  claim @is_empty()
  claim every view: View, index: BucketIndex {
    interval.count_in(view, index)
      == (old interval).count_in(view, index) + (old self).count_in(view, index)
  }

  @add_to(edit interval)
  @clear()
}

// Unlike a full tally's counts, these always fit narrow ones, which are widened as vectors.
simd fn Compact.row_at(self, view: View, at: RowIndex) -> Row {
  require at < compact_rows
  claim every column: Column {
    result.count_in(column) == @count_in(view, at * row_size + column)
  }

  var widened = [NarrowCount(0); row_size]
  for column in 0..row_size {
    index = at * row_size + column
    widened[column] = if view is :raw { Int(@raw[index]) } else { Int(@estimated[index]) }
  }

  Row.of(widened)
}

pub spec fn Compact.count_in(self, view: View, index: BucketIndex) -> Int {
  if view is :raw { Int(@raw.get(index) else 0) } else { Int(@estimated.get(index) else 0) }
}

spec fn Compact.used_rows(self, view: View) -> u64 {
  if view is :raw { @raw_rows } else { @estimated_rows }
}

// An empty tally has all of its room back.
pub spec fn Compact.is_empty(self) -> Bool {
  @recorded == 0
    and @peak == 0
    and every view: View, index: BucketIndex { @count_in(view, index) == 0 }
}

// These are the limits that users are told of. Within them, a writer keeps to its own tally.
pub spec fn Compact.can_hold(self, delays: [Delay], spacing: Spacing?) -> Bool {
  @recorded + delays.size < 1 << 32
    and (every delay in delays { delay < 1 << 32 })
    and every index: BucketIndex {
      @count_in(:estimated, index) + estimates_in_bucket(delays, spacing, index) < 1 << 16
    }
}

proof fn marks_merge(one: u64, other: u64) {
  claim every at: RowIndex {
    has_row(other | one, at) == (has_row(one, at) or has_row(other, at))
  } by bits
}
