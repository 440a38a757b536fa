// A tally that has room for any delay, and for as many as a thread could ever record.

import ./buckets {
  BucketIndex, Column, Delay, RowIndex, bucket_count, bucket_of, delays_in_bucket, extremes,
  has_row, with_rows, row_of, with_row, buckets_keep_order, row_count, row_size,
}
import ./row { Count, Row }
import ./interval { Interval, View }
import ./stalls {
  Spacing, estimates_are_between, estimates_in_bucket, hidden_by, hidden_in_bucket,
  samples_in_bucket,
}

pub type Full { counts: Box<Counts> }
  claim every view: View, index: BucketIndex {
    has_row(@used_rows(view), index / row_size) or @count_in(view, index) == 0
  }

type Counts {
  raw_rows: u64 = 0,
  estimated_rows: u64 = 0,
  raw: [u64; bucket_count] = [0; bucket_count],
  // An array would be copied from a constant.
  estimated: List<Count> = List.filled(bucket_count, 0),
} where estimated.size == bucket_count

pub fn Full.new() -> Full {
  claim result.is_empty()

  Full { counts: Box.of(Counts {}) }
}

// Counts a delay that hides no requests.
pub inline fn Full.count(edit self, bucket: BucketIndex) {
  claim every view: View, index: BucketIndex {
    added = Int(view is :raw and index == bucket)
    @count_in(view, index) == (old self).count_in(view, index) + added
  }

  @counts.raw[bucket] += 1
  @counts.raw_rows = with_row(@counts.raw_rows, bucket / row_size)
}

pub simd fn Full.record_all(edit self, delays: [Delay], spacing: Spacing?) {
  claim never allocates
  claim terminates
  claim every view: View, index: BucketIndex {
    @count_in(view, index)
      == (old self).count_in(view, index) + samples_in_bucket(delays, spacing, view, index)
  }

  (shortest, longest) = extremes(delays) else return
  proof buckets_keep_order(shortest)
  proof buckets_keep_order(longest)
  edit counts = @counts.value
  counts.raw_rows = with_rows(counts.raw_rows, row_of(shortest), row_of(longest))
  for done, delay in delays {
    invariant every index: BucketIndex {
      counts.raw[index]
        == (old self).count_in(:raw, index) + delays_in_bucket(delays[..done], index)
    }

    counts.raw[bucket_of(delay)] += 1
  }

  if spacing is some(expected) and longest - expected >= expected {
    proof estimates_are_between(delays, expected, longest)
    counts.estimated_rows = with_rows(counts.estimated_rows, row_of(expected), row_of(longest))
    for done, delay in delays {
      invariant every index: BucketIndex {
        counts.estimated[index]
          == (old self).count_in(:estimated, index)
            + estimates_in_bucket(delays[..done], spacing, index)
      }

      add_hidden(edit counts.estimated, delay, expected)
    }
  }
}

inline fn add_hidden(edit estimated: [Count], delay: Delay, spacing: Spacing) {
  require estimated.size == bucket_count
  claim terminates
  claim every index: BucketIndex {
    estimated[index] == (old estimated)[index] + hidden_in_bucket(delay, spacing, index)
  }

  var hidden = hidden_by(delay, spacing)
  while hidden.has_more() {
    invariant hidden.spacing == spacing and every each: BucketIndex {
      estimated[each] + hidden.left_in(each)
        == (old estimated)[each] + hidden_in_bucket(delay, spacing, each)
    }

    decreases hidden.longest

    (index, count) = hidden.take_bucket()
    estimated[index] += count
  }
}

pub fn Full.add_to(self, edit interval: Interval) {
  claim every view: View, index: BucketIndex {
    interval.count_in(view, index) == (old interval).count_in(view, index) + @count_in(view, index)
  }

  for at in reverse 0..row_count {
    invariant every view: View, index: BucketIndex {
      added = if index / row_size >= at { @count_in(view, index) } else { 0 }
      interval.count_in(view, index) == (old interval).count_in(view, index) + added
    }

    if has_row(@counts.raw_rows, at) { interval.raw.add_row(at, @row_at(:raw, at)) }
    if has_row(@counts.estimated_rows, at) {
      interval.estimated.add_row(at, @row_at(:estimated, at))
    }
  }
}

pub fn Full.clear(edit self) {
  claim @is_empty()

  for at in 0..row_count {
    invariant every view: View, index: BucketIndex {
      @count_in(view, index)
        == if index / row_size < at { 0 } else { (old self).count_in(view, index) }
    }

    (start, end) = (at * row_size, (at + 1) * row_size)
    if has_row(@counts.raw_rows, at) { @counts.raw[start..end].fill(0) }
    if has_row(@counts.estimated_rows, at) { @counts.estimated[start..end].fill(0) }
  }

  (@counts.raw_rows, @counts.estimated_rows) = (0, 0)
}

fn Full.row_at(self, view: View, at: RowIndex) -> Row {
  claim every column: Column {
    result.count_in(column) == @count_in(view, at * row_size + column)
  }

  var wide = [Count(0); row_size]
  for column in 0..row_size {
    index = at * row_size + column
    wide[column] = if view is :raw { @counts.raw[index] } else { @counts.estimated[index] }
  }

  Row.of_wide(wide)
}

pub spec fn Full.count_in(self, view: View, index: BucketIndex) -> Int {
  if view is :raw { @counts.raw[index] } else { @counts.estimated[index] }
}

spec fn Full.used_rows(self, view: View) -> u64 {
  if view is :raw { @counts.raw_rows } else { @counts.estimated_rows }
}

pub spec fn Full.is_empty(self) -> Bool {
  every view: View, index: BucketIndex { @count_in(view, index) == 0 }
}
