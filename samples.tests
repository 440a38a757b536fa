// Delays, intervals and entries that several modules' tests share.

import random
import ./buckets { Delay }
import ./entry { Entry }
import ./full { Full }
import ./histogram { Histogram }
import ./interval { Interval }
import ./stalls { Spacing }

// A delay of any magnitude, so that every doubling is as likely as any other.
pub fn any_delay(edit rng: random.Rng) -> Delay { Int(rng.next() >> 1) >> rng.below(64) }

pub fn interval_of(delays: [Delay], spacing: Spacing? = none) -> Interval {
  var tally = Full.new(), interval = Interval {}
  tally.record_all(delays, spacing)
  tally.add_to(edit interval)
  interval
}

// Lists delays that are small enough to have a bucket each.
pub fn delays_in(histogram: Histogram) -> List<Delay> {
  histogram.buckets().flat_map(((bucket, count)) => List.filled(Int(count), bucket.low))
}

pub fn have_same_buckets(one: Interval, other: Interval) -> Bool {
  one.raw.buckets() == other.raw.buckets() and one.estimated.buckets() == other.estimated.buckets()
}

// Three gateways, of which only c has stalled.
pub fn gateways() -> [Entry; 3] {
  steady = interval_of(List.filled(1000, Delay(100)))
  stalled = interval_of(List.filled(950, Delay(100)) + List.filled(50, Delay(50_000)), 10_000)
  [Entry("a", 0, 10, steady), Entry("b", 0, 10, steady), Entry("c", 0, 10, stalled)]
}
