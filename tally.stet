// The live histogram that one thread records into.

import ./buckets { BucketIndex, Delay, bucket_count, bucket_of }
import ./row { Count }
import ./interval { Interval }
import ./stalls { Spacing, each_hidden }

// Every bucket is allocated from the start, and behind a Box, so a swap only moves pointers.
pub type Tally { raw: Box<[u64; bucket_count]>, estimated: Box<[Count; bucket_count]> }

pub fn Tally.new() -> Tally {
  claim result.is_empty()

  Tally { raw: Box.of([u64(0); bucket_count]), estimated: Box.of([Count(0); bucket_count]) }
}

pub fn Tally.record(edit self, delay: Delay, spacing: Spacing?) {
  claim never allocates
  claim terminates
  claim @has_recorded(old self, delay, spacing)

  @raw[bucket_of(delay)] += 1
  expected = spacing else return
  each_hidden(delay, expected, (index, count) => { @estimated[index] += count })
}

// Moves every count into `interval`, which leaves this tally ready to be the next spare.
pub fn Tally.drain_into(edit self, edit interval: Interval) {
  claim @is_empty()
  claim holds_the_same(self, interval, old self, old interval)

  for index in 0..bucket_count {
    // Each sample is in the tally or in the interval, and never in both.
    invariant holds_the_same(self, interval, old self, old interval)

    // Most buckets are empty, and skipping them leaves their cache lines clean.
    if @raw[index] > 0 { interval.raw.add_in(index, replace(edit @raw[index], 0)) }
    if @estimated[index] > 0 {
      interval.estimated.add_in(index, replace(edit @estimated[index], 0))
    }
  }
}

pub spec fn Tally.raw_in(self, index: BucketIndex) -> Int { @raw[index] }

pub spec fn Tally.estimated_in(self, index: BucketIndex) -> Int { @estimated[index] }

pub spec fn Tally.is_empty(self) -> Bool {
  every index: BucketIndex { @raw_in(index) == 0 and @estimated_in(index) == 0 }
}

// The raw counts have gained this delay and nothing else, whatever the spacing, and only a delay
// that's longer than the spacing has added estimates.
pub spec fn Tally.has_recorded(self, before: Tally, delay: Delay, spacing: Spacing?) -> Bool {
  every index: BucketIndex {
    @raw_in(index) == before.raw_in(index) + Int(index == bucket_of(delay))
      and (exceeds(delay, spacing) or @estimated_in(index) == before.estimated_in(index))
  }
}

pub spec fn exceeds(delay: Delay, spacing: Spacing?) -> Bool {
  spacing is some(expected) and delay > expected
}

// Whether one tally and interval have as many samples between them as another pair, for each bucket
// and each kind of sample.
spec fn holds_the_same(
  tally: Tally,
  interval: Interval,
  other_tally: Tally,
  other_interval: Interval,
) -> Bool {
  every index: BucketIndex {
    tally.raw_in(index) + interval.raw.count_in(index)
        == other_tally.raw_in(index) + other_interval.raw.count_in(index)
      and tally.estimated_in(index) + interval.estimated.count_in(index)
        == other_tally.estimated_in(index) + other_interval.estimated.count_in(index)
  }
}
