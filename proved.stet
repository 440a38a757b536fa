// Laws about several calls. This file is only here for its proofs, and users can't import it.

import ./buckets {
  Bucket, BucketIndex, Delay, bucket_count, bucket_of, buckets_ascend, delays_in_bucket, high_of,
  low_of,
}

import ./histogram { Histogram, Percent }
import ./interval { Interval }
import ./lanes { Lane, Place }
import ./stalls {
  Spacing, any_exceeds, estimates_in_bucket, hidden_in_bucket, longest_without_estimates,
}
import ./tally { Tally }

// Whether `value` is the smallest of the delays that `percent` of them don't exceed.
spec fn is_true_percentile(value: Int, delays: [Delay], percent: Percent) -> Bool {
  shorter = delays.count(delay => delay < value)
  no_longer = delays.count(delay => delay <= value)
  needed = delays.size * percent.units
  shorter < no_longer
    and no_longer * 100_000_000 >= needed
    and (shorter == 0 or shorter * 100_000_000 < needed)
}

// Whether each bucket's count is the number of these delays that belong in it.
spec fn counts_exactly(histogram: Histogram, delays: [Delay]) -> Bool {
  every index: BucketIndex {
    histogram.count_in(index) == delays.count(delay => bucket_of(delay) == index)
  }
}

// A lane's lock puts its calls in some order, so one writer's place sees a run of delays and then a
// swap, over and over. This is one such round, in which what the writer's tally refuses goes to the
// overflow. The interval has exactly that round's delays, whatever the spacing, and the round ends
// as it began, so nothing is left over to be counted in the next.
pub fn one_round(
  edit lane: Lane,
  place: Place,
  edit overflow: Tally,
  edit spare: Tally,
  delays: [Delay],
  spacing: Spacing?,
) -> Interval {
  proved require spare.is_empty() and overflow.is_empty() and overflow is :full(_)
  proved require lane.tally_at(place) is some(tally) and tally.is_empty()
  claim spare.is_empty() and overflow.is_empty()
  claim lane.tally_at(place) is some(tally) and tally.is_empty()
  claim counts_exactly(result.raw, delays)
  claim every index: BucketIndex {
    result.estimated.count_in(index) == 0 or any_exceeds(delays, spacing)
  }

  for done, delay in delays {
    invariant overflow is :full(_)
      and lane.tally_at(place) is some(tally)
      and every index: BucketIndex {
        tally.raw_in(index) + overflow.raw_in(index) == delays_in_bucket(delays[..done], index)
          and (any_exceeds(delays, spacing)
            or tally.estimated_in(index) + overflow.estimated_in(index) == 0)
      }

    is_accepted = (delay <= longest_without_estimates(spacing)
        and lane.count(place.lane, place, delay))
      or lane.record_all(place.lane, place, [delay], spacing)

    if not is_accepted { _ = overflow.record_all([delay], spacing) }
  }

  var interval = Interval {}
  if lane.swap_tally(place.lane, place, edit spare) is :needs_full {
    spare = Tally.new_full()
    _ = lane.swap_tally(place.lane, place, edit spare)
  }

  spare.drain_into(edit interval)
  overflow.drain_into(edit interval)
  interval
}

// Whatever else is in a batch, its delays that are within the spacing add no estimates.
pub proof fn only_stalls_add_estimates(delays: [Delay], spacing: Spacing, index: BucketIndex) {
  claim estimates_in_bucket(delays, spacing, index)
    == estimates_in_bucket(delays.filter(delay => delay > spacing), spacing, index)
  claim estimates_in_bucket(delays, none, index) == 0
}

// The corrected view never shows a longer wait than was measured, or more requests than were due.
pub proof fn estimates_never_exaggerate(delay: Delay, spacing: Spacing) {
  claim every index in bucket_of(delay) + 1..bucket_count {
    hidden_in_bucket(delay, spacing, index) == 0
  } by {
    buckets_ascend(bucket_of(delay), index)
  }

  claim hidden_before(delay, spacing, bucket_count) == max(delay / spacing - 1, 0)
  decreases delay

  one_request_fewer(delay, spacing, bucket_count)
  if delay >= 2 * spacing {
    estimates_never_exaggerate(delay - spacing, spacing)
    prove (delay - spacing) / spacing == delay / spacing - 1
  }
}

// The estimates that a delay adds to all the buckets before `end`.
spec fn hidden_before(delay: Delay, spacing: Spacing, end: Int) -> Int {
  require 0 <= end <= bucket_count

  if end == 0 { return 0 }
  hidden_before(delay, spacing, end - 1) + hidden_in_bucket(delay, spacing, end - 1)
}

proof fn one_request_fewer(delay: Delay, spacing: Spacing, end: Int) {
  require 0 <= end <= bucket_count
  claim hidden_before(delay, spacing, end)
    == if delay < 2 * spacing {
      0
    } else {
      hidden_before(delay - spacing, spacing, end) + Int(bucket_of(delay - spacing) < end)
    }

  decreases end

  if end > 0 {
    one_request_fewer(delay, spacing, end - 1)
    if delay >= 2 * spacing {
      buckets_ascend(bucket_of(delay - spacing), end - 1)
      buckets_ascend(end - 1, bucket_of(delay - spacing))
    }
  }
}

// A percentile's bucket contains the true percentile of the delays that a histogram has counted.
pub fn percentile_of(histogram: Histogram, delays: [Delay], percent: Percent) -> Bucket? {
  proved require counts_exactly(histogram, delays)
  claim (result is none) == delays.is_empty()
  claim every value: Delay {
    if is_true_percentile(value, delays, percent) {
      result is some(bucket) and bucket.low <= value <= bucket.high
    }
  }

  prove every end in 0..=bucket_count {
    histogram.count_before(end) == delays.count(delay => bucket_of(delay) < end)
  } by {
    counts_before(histogram, delays, end)
  }

  reported = histogram.percentile(percent)
  prove every value: Delay {
    if is_true_percentile(value, delays, percent) {
      reported is some(bucket) and bucket.low <= value <= bucket.high
    }
  } by {
    ranks_in_bucket(delays, value)
  }

  reported
}

proof fn counts_before(histogram: Histogram, delays: [Delay], end: Int) {
  require counts_exactly(histogram, delays), 0 <= end <= bucket_count
  claim histogram.count_before(end) == delays.count(delay => bucket_of(delay) < end)
  decreases end

  if end > 0 {
    counts_before(histogram, delays, end - 1)
    prove histogram.count_before(end)
      == histogram.count_before(end - 1) + histogram.count_in(end - 1)
  }
}

// A value's bucket has all the delays that equal it, and earlier buckets have only shorter ones.
proof fn ranks_in_bucket(delays: [Delay], value: Delay) {
  claim every end in 0..=bucket_of(value) {
    delays.count(delay => bucket_of(delay) < end) <= delays.count(delay => delay < value)
  }

  claim every end in bucket_of(value) + 1..=bucket_count {
    delays.count(delay => bucket_of(delay) < end) >= delays.count(delay => delay <= value)
  }

  prove every delay in delays {
    if delay <= value {
      bucket_of(delay) <= bucket_of(value)
    } else {
      bucket_of(delay) >= bucket_of(value)
    }
  } by {
    buckets_ascend(bucket_of(value), bucket_of(delay))
  }
}
