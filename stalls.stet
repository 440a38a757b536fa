// Estimates the measurements that a stall prevented.
//
// A thread that sends a request every `spacing`, and is held up for `delay`, fails to send those
// that were due meanwhile. They would have waited `delay - spacing`, `delay - 2 * spacing` and so
// on. As in HdrHistogram, the last one counted is the last that would have waited a whole spacing.

import ./buckets {
  BucketIndex, Delay, bucket_of, buckets_ascend, buckets_keep_order, delays_in_bucket, high_of,
  low_of, row_size,
}
import ./interval { View }

// The time that's expected between a thread's requests, in the same unit as its delays.
pub type Spacing = Int where 1 <= it

// Goes through the buckets that gain estimates, from the highest down. Each step takes a whole
// bucket, so even the longest stall takes few.
pub type Hidden {
  pub readonly longest: Int,  // The longest wait that hasn't been counted.
  pub readonly spacing: Spacing,
}

pub inline fn hidden_by(delay: Delay, spacing: Spacing) -> Hidden {
  Hidden { longest: delay - spacing, spacing }
}

pub inline fn Hidden.has_more(self) -> Bool { @longest >= @spacing }

// Returns the next bucket, and how many estimates it gains.
pub inline fn Hidden.take_bucket(edit self) -> (BucketIndex, u64) {
  require @has_more()
  claim @spacing == old @spacing and @longest < old @longest
  claim bucket_of(@spacing) <= result.0 <= bucket_of(old @longest)
  claim every index: BucketIndex {
    (old self).left_in(index) == @left_in(index) + if index == result.0 { result.1 } else { 0 }
  }

  // Most stalls only reach buckets that are no wider than the spacing, and need no division.
  index = bucket_of(@longest)
  count = if @longest / row_size < @spacing {
    1
  } else {
    (@longest - max(low_of(index), @spacing)) / @spacing + 1
  }

  proof buckets_keep_order(@longest)
  proof run_in_bucket(@longest + @spacing, @spacing, count, index)
  @longest -= count * @spacing

  // It takes the claims to show that this fits, so a build keeps its guard. README.md explains the
  // "counted:" note that callers get for it.
  (index, u64(count))
}

// A bound on the estimates that one delay up to `longest` can add to one bucket.
pub inline fn most_in_a_bucket(longest: Delay, spacing: Spacing) -> Int {
  claim result >= 1
  claim every delay in 0..=longest {
    every index: BucketIndex { hidden_in_bucket(delay, spacing, index) <= result }
  } by {
    bucket_holds_few(delay, spacing, index, longest)
  }

  longest / row_size / spacing + 1
}

// Any delay up to this one hides no requests.
pub fn longest_without_estimates(spacing: Spacing?) -> Delay {
  claim every delay: Delay {
    (delay > result) == (spacing is some(expected) and delay >= 2 * expected)
  }

  expected = spacing else return Int.max_value()
  expected.checked_add(expected - 1) else Int.max_value()
}

// How many of the requests that a delay hid would have been counted in this bucket.
pub spec fn hidden_in_bucket(delay: Int, spacing: Spacing, index: BucketIndex) -> Int {
  claim result >= 0
  claim if delay < 2 * spacing or delay <= low_of(index) or high_of(index) < spacing { result == 0 }
  decreases delay

  wait = delay - spacing
  if wait < spacing { return 0 }
  Int(low_of(index) <= wait <= high_of(index)) + hidden_in_bucket(wait, spacing, index)
}

pub spec fn Hidden.left_in(self, index: BucketIndex) -> Int {
  hidden_in_bucket(@longest + @spacing, @spacing, index)
}

pub spec fn estimates_in_bucket(delays: [Delay], spacing: Spacing?, index: BucketIndex) -> Int {
  claim result >= 0
  claim result == 0 or any_exceeds(delays, spacing)

  expected = spacing else return 0
  delays.sum(delay => hidden_in_bucket(delay, expected, index))
}

// What recording these delays adds to a bucket.
pub spec fn samples_in_bucket(
  delays: [Delay],
  spacing: Spacing?,
  view: View,
  index: BucketIndex,
) -> Int {
  match view {
    :raw => delays_in_bucket(delays, index)
    :estimated => estimates_in_bucket(delays, spacing, index)
  }
}

pub proof fn estimates_are_between(delays: [Delay], spacing: Spacing, longest: Delay) {
  require every delay in delays { delay <= longest }
  claim every index: BucketIndex {
    bucket_of(spacing) <= index <= bucket_of(longest)
      or estimates_in_bucket(delays, spacing, index) == 0
  } by {
    buckets_ascend(index, bucket_of(spacing))
    buckets_ascend(bucket_of(longest), index)
  }
}

// The waits in a bucket are a spacing apart, and a bucket's width is at most 1/128 of its delays.
proof fn bucket_holds_few(delay: Delay, spacing: Spacing, index: BucketIndex, longest: Delay) {
  require delay <= longest
  claim hidden_in_bucket(delay, spacing, index) <= longest / row_size / spacing + 1

  waits_are_spaced(delay, spacing, index)
}

proof fn waits_are_spaced(delay: Int, spacing: Spacing, index: BucketIndex) {
  count = hidden_in_bucket(delay, spacing, index)
  claim count == 0 or (count - 1) * spacing <= min(delay - spacing, high_of(index)) - low_of(index)

  decreases delay

  if delay >= 2 * spacing { waits_are_spaced(delay - spacing, spacing, index) }
}

// The next `count` waits are all in one bucket.
proof fn run_in_bucket(delay: Int, spacing: Spacing, count: Int, index: BucketIndex) {
  require count >= 1, delay - spacing <= high_of(index)
  require delay - count * spacing >= max(low_of(index), spacing)
  claim every each: BucketIndex {
    hidden_in_bucket(delay, spacing, each)
      == hidden_in_bucket(delay - count * spacing, spacing, each)
        + if each == index { count } else { 0 }
  } by {
    buckets_ascend(each, index)
    buckets_ascend(index, each)
  }

  decreases count

  if count > 1 { run_in_bucket(delay - spacing, spacing, count - 1, index) }
}

pub spec fn any_exceeds(delays: [Delay], spacing: Spacing?) -> Bool {
  spacing is some(expected) and any delay in delays { delay > expected }
}
