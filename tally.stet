// The live histogram that one thread records into.

import ./buckets { BucketIndex, Delay, bucket_count, bucket_of }
import ./histogram { Histogram }
import ./interval { Interval }

// Every bucket is allocated from the start, and behind a Box, so a swap only moves pointers.
pub type Tally { raw: Box<[u64; bucket_count]> }

pub fn Tally.new() -> Tally {
  claim result.is_empty()

  Tally { raw: Box.of([u64(0); bucket_count]) }
}

pub fn Tally.record(edit self, delay: Delay) {
  claim never allocates
  claim every index: BucketIndex {
    @raw_in(index) == (old self).raw_in(index) + if index == bucket_of(delay) { 1 } else { 0 }
  }

  @raw[bucket_of(delay)] += 1
}

// Moves every count into `interval`, which leaves this tally ready to be the next spare.
pub fn Tally.drain_into(edit self, edit interval: Interval) {
  claim @is_empty()
  claim every index: BucketIndex {
    interval.raw.count_in(index) == (old interval).raw.count_in(index) + (old self).raw_in(index)
  }

  drain(edit @raw.value, edit interval.raw)
}

fn drain(edit counts: [u64; bucket_count], edit into: Histogram) {
  claim every index: BucketIndex {
    counts[index] == 0 and into.count_in(index) == (old into).count_in(index) + (old counts)[index]
  }

  for index in 0..bucket_count {
    invariant every other: BucketIndex {
      into.count_in(other) + counts[other] == (old into).count_in(other) + (old counts)[other]
    }

    invariant every done in 0..index { counts[done] == 0 }

    // Most buckets are empty, and skipping them leaves their cache lines clean.
    if counts[index] > 0 { into.add_in(index, replace(edit counts[index], 0)) }
  }
}

pub spec fn Tally.raw_in(self, index: BucketIndex) -> Int { @raw[index] }

pub spec fn Tally.is_empty(self) -> Bool {
  every index: BucketIndex { @raw_in(index) == 0 }
}
