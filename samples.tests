// Intervals and entries that the tests of logs and archives share.

import ./buckets { Delay }
import ./entry { Entry }
import ./full { Full }
import ./interval { Interval }
import ./stalls { Spacing }

pub fn interval_of(delays: [Delay], spacing: Spacing? = none) -> Interval {
  var tally = Full.new(), interval = Interval {}
  tally.record_all(delays, spacing)
  tally.add_to(edit interval)
  interval
}

pub fn have_same_buckets(one: Interval, other: Interval) -> Bool {
  one.raw.buckets() == other.raw.buckets() and one.estimated.buckets() == other.estimated.buckets()
}

// Three gateways, of which only c has stalled.
pub fn gateways() -> [Entry; 3] {
  steady = interval_of(List.filled(1000, Delay(100)))
  stalled = interval_of(List.filled(950, Delay(100)) + List.filled(50, Delay(50_000)), 10_000)
  [Entry("a", 0, 10, steady), Entry("b", 0, 10, steady), Entry("c", 0, 10, stalled)]
}
