// Estimates the measurements that a stall prevented.
//
// A thread that sends a request every `spacing`, and is held up for `delay`, fails to send those
// that were due meanwhile. They would have waited `delay - spacing`, `delay - 2 * spacing` and so
// on. As in HdrHistogram, the last one counted is the last that would have waited a whole spacing.

import ./buckets { Delay, bucket_count, bucket_of, low_of }
import ./row { Count }

// The time that's expected between a thread's requests, in the same unit as its delays.
pub type Spacing = Int where 1 <= it

pub type Estimates = [Count; bucket_count]

// Takes one step for each bucket that gains samples, so even the longest stall takes few.
pub fn add_hidden(edit estimates: Estimates, delay: Delay, spacing: Spacing) {
  claim if delay <= spacing { identical(estimates, old estimates) }

  var longest = delay - spacing
  while longest >= spacing {
    decreases longest

    index = bucket_of(longest)
    count = u64((longest - max(low_of(index), spacing)) / spacing + 1)
    estimates[index] += count
    longest -= Int(count) * spacing
  }
}
