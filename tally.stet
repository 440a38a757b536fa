// The live histogram that one thread records into.

import arrays
import ./buckets { BucketIndex, Delay, bucket_of, has_row, row_bit, row_count, row_size }
import ./row { Count, Row }
import ./interval { Interval }
import ./stalls { Spacing, each_hidden }

// Every bucket is allocated from the start, and behind a Box, so a swap only moves a pointer.
pub type Tally { counts: Box<Counts> }
  claim every index: BucketIndex {
    (has_row(@counts.raw_rows, index / row_size) or @raw_in(index) == 0)
      and (has_row(@counts.estimated_rows, index / row_size) or @estimated_in(index) == 0)
  }

type Counts {
  raw_rows: u64 = 0,
  estimated_rows: u64 = 0,
  raw: [[u64; row_size]; row_count] = [[0; row_size]; row_count],
  estimated: [[Count; row_size]; row_count] = [[0; row_size]; row_count],
}

pub fn Tally.new() -> Tally {
  claim result.is_empty()

  Tally { counts: Box.of(Counts {}) }
}

pub fn Tally.record(edit self, delay: Delay, spacing: Spacing?) {
  claim never allocates
  claim terminates
  claim @has_recorded(old self, delay, spacing)

  edit counts = @counts.value
  bucket = bucket_of(delay)
  counts.raw[bucket / row_size][bucket % row_size] += 1
  counts.raw_rows |= row_bit(bucket)

  expected = spacing else return
  each_hidden(delay, expected, (index, count) => {
    counts.estimated[index / row_size][index % row_size] += count
    counts.estimated_rows |= row_bit(index)
  })
}

// Moves every count into `interval`, which leaves this tally ready to be the next spare.
pub fn Tally.drain_into(edit self, edit interval: Interval) {
  claim @is_empty()
  claim holds_the_same(self, interval, old self, old interval)

  edit counts = @counts.value
  for at in 0..row_count {
    if has_row(counts.raw_rows, at) {
      interval.raw.add_row(at, Row.of_wide(arrays.map(counts.raw[at], count => Count(count))))
      counts.raw[at] = [0; row_size]
    }

    if has_row(counts.estimated_rows, at) {
      interval.estimated.add_row(at, Row.of_wide(counts.estimated[at]))
      counts.estimated[at] = [0; row_size]
    }
  }

  counts.raw_rows = 0
  counts.estimated_rows = 0
}

pub spec fn Tally.raw_in(self, index: BucketIndex) -> Int {
  @counts.raw[index / row_size][index % row_size]
}

pub spec fn Tally.estimated_in(self, index: BucketIndex) -> Int {
  @counts.estimated[index / row_size][index % row_size]
}

pub spec fn Tally.is_empty(self) -> Bool {
  every index: BucketIndex { @raw_in(index) == 0 and @estimated_in(index) == 0 }
}

// The raw counts have gained this delay and nothing else, whatever the spacing, and only a delay
// that's longer than the spacing has added estimates.
pub spec fn Tally.has_recorded(self, before: Tally, delay: Delay, spacing: Spacing?) -> Bool {
  every index: BucketIndex {
    @raw_in(index) == before.raw_in(index) + Int(index == bucket_of(delay))
      and (exceeds(delay, spacing) or @estimated_in(index) == before.estimated_in(index))
  }
}

pub spec fn exceeds(delay: Delay, spacing: Spacing?) -> Bool {
  spacing is some(expected) and delay > expected
}

// Whether one tally and interval have as many samples between them as another pair, for each bucket
// and each kind of sample.
spec fn holds_the_same(
  tally: Tally,
  interval: Interval,
  other_tally: Tally,
  other_interval: Interval,
) -> Bool {
  every index: BucketIndex {
    tally.raw_in(index) + interval.raw.count_in(index)
        == other_tally.raw_in(index) + other_interval.raw.count_in(index)
      and tally.estimated_in(index) + interval.estimated.count_in(index)
        == other_tally.estimated_in(index) + other_interval.estimated.count_in(index)
  }
}
