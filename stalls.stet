// Estimates the measurements that a stall prevented.
//
// A thread that sends a request every `spacing`, and is held up for `delay`, fails to send those
// that were due meanwhile. They would have waited `delay - spacing`, `delay - 2 * spacing` and so
// on. As in HdrHistogram, the last one counted is the last that would have waited a whole spacing.

import ./buckets { BucketIndex, Delay, bucket_of, buckets_keep_order, low_of, row_size }

// The time that's expected between a thread's requests, in the same unit as its delays.
pub type Spacing = Int where 1 <= it

// Calls `add` once for each bucket that gains samples, so even the longest stall takes few steps.
pub inline fn each_hidden(delay: Delay, spacing: Spacing, add: fn(BucketIndex, u64)) {
  proof buckets_keep_order(spacing)
  var longest = delay - spacing
  while longest >= spacing {
    invariant longest <= delay
    decreases longest

    // Most stalls only reach buckets that are no wider than the spacing, and need no division.
    index = bucket_of(longest)
    count = if longest / row_size < spacing {
      1
    } else {
      (longest - max(low_of(index), spacing)) / spacing + 1
    }

    add(index, u64(count))
    longest -= count * spacing
  }
}

// A bound on the estimates that one delay up to `longest` can add to one bucket.
pub inline fn most_in_a_bucket(longest: Delay, spacing: Spacing) -> Int {
  longest / row_size / spacing + 1
}

// Any delay up to this one hides no requests.
pub fn longest_without_estimates(spacing: Spacing?) -> Delay {
  claim every delay: Delay {
    (delay > result) == (spacing is some(expected) and delay >= 2 * expected)
  }

  expected = spacing else return Int.max_value()
  expected.checked_add(expected - 1) else Int.max_value()
}

pub spec fn any_exceeds(delays: [Delay], spacing: Spacing?) -> Bool {
  spacing is some(expected) and any delay in delays { delay > expected }
}
