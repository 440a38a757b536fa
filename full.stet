// A tally that has room for any delay, and for as many as a thread could ever record.

import ./buckets {
  BucketIndex, Delay, bucket_count, bucket_of, extremes, has_row, rows_between, row_bit, row_count,
  row_size,
}
import ./row { Count, Row }
import ./interval { Interval }
import ./stalls { Spacing, each_hidden }

pub type Full { counts: Box<Counts> }
  claim every index: BucketIndex {
    (has_row(@counts.raw_rows, index / row_size) or @raw_in(index) == 0)
      and (has_row(@counts.estimated_rows, index / row_size) or @estimated_in(index) == 0)
  }

type Counts {
  raw_rows: u64 = 0,
  estimated_rows: u64 = 0,
  raw: [u64; bucket_count] = [0; bucket_count],
  // An array would be copied from a constant.
  estimated: List<Count> = List.filled(bucket_count, 0),
} where estimated.size == bucket_count

pub fn Full.new() -> Full {
  claim result.is_empty()

  Full { counts: Box.of(Counts {}) }
}

// Counts a delay that hides no requests.
pub inline fn Full.count(edit self, bucket: BucketIndex) {
  @counts.raw[bucket] += 1
  @counts.raw_rows |= row_bit(bucket)
}

pub simd fn Full.record_all(edit self, delays: [Delay], spacing: Spacing?) {
  claim never allocates
  claim terminates

  (shortest, longest) = extremes(delays) else return
  edit counts = @counts.value
  counts.raw_rows |= rows_between(shortest, longest)
  for delay in delays { counts.raw[bucket_of(delay)] += 1 }

  if spacing is some(expected) and longest - expected >= expected {
    counts.estimated_rows |= rows_between(expected, longest)
    for delay in delays {
      each_hidden(delay, expected, (index, count) => { counts.estimated[index] += count })
    }
  }
}

pub fn Full.has_samples(self) -> Bool { @counts.raw_rows != 0 or @counts.estimated_rows != 0 }

// Moves every count into `interval`, which leaves this tally ready to be the next spare.
pub fn Full.drain_into(edit self, edit interval: Interval) {
  claim @is_empty()
  claim holds_the_same(self, interval, old self, old interval)

  edit counts = @counts.value
  for at in 0..row_count {
    start = at * row_size
    if has_row(counts.raw_rows, at) {
      var raw = [Count(0); row_size]
      for column in 0..row_size { raw[column] = replace(edit counts.raw[start + column], 0) }

      interval.raw.add_row(at, Row.of_wide(raw))
    }

    if has_row(counts.estimated_rows, at) {
      var estimated = [Count(0); row_size]
      for column in 0..row_size {
        estimated[column] = replace(edit counts.estimated[start + column], 0)
      }

      interval.estimated.add_row(at, Row.of_wide(estimated))
    }
  }

  counts.raw_rows = 0
  counts.estimated_rows = 0
}

pub spec fn Full.raw_in(self, index: BucketIndex) -> Int { @counts.raw[index] }

pub spec fn Full.estimated_in(self, index: BucketIndex) -> Int { @counts.estimated[index] }

pub spec fn Full.is_empty(self) -> Bool {
  every index: BucketIndex { @raw_in(index) == 0 and @estimated_in(index) == 0 }
}

// The raw counts have gained this delay and nothing else, whatever the spacing, and only a delay
// that's longer than the spacing has added estimates.
pub spec fn Full.has_recorded(self, before: Full, delay: Delay, spacing: Spacing?) -> Bool {
  every index: BucketIndex {
    @raw_in(index) == before.raw_in(index) + Int(index == bucket_of(delay))
      and (exceeds(delay, spacing) or @estimated_in(index) == before.estimated_in(index))
  }
}

pub spec fn exceeds(delay: Delay, spacing: Spacing?) -> Bool {
  spacing is some(expected) and delay > expected
}

// Whether one tally and interval have as many samples between them as another pair, for each bucket
// and each kind of sample.
spec fn holds_the_same(
  tally: Full,
  interval: Interval,
  other_tally: Full,
  other_interval: Interval,
) -> Bool {
  every index: BucketIndex {
    tally.raw_in(index) + interval.raw.count_in(index)
        == other_tally.raw_in(index) + other_interval.raw.count_in(index)
      and tally.estimated_in(index) + interval.estimated.count_in(index)
        == other_tally.estimated_in(index) + other_interval.estimated.count_in(index)
  }
}
