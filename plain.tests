// A plain model of recording and reporting, with one wide count for each bucket and no shortcuts.
// Unlike model.tests, it can follow stalls that hide more samples than a list could hold.

import ./buckets { Bucket, Delay, bucket_at, bucket_of, low_of }
import ./histogram { Histogram, Percent }
import ./interval { Interval }
import ./row { Count }
import ./stalls { Spacing }

pub type Counts { counts: List<Count> = [] }

pub fn Counts.new() -> Counts { Counts {} }

pub fn Counts.add_in(edit self, index: Int, count: Count) {
  @counts.grow_to(index + 1, 0)
  @counts[index] += count
}

pub fn Counts.add(edit self, other: Counts) {
  for index, count in other.counts { @add_in(index, count) }
}

pub fn Counts.most(self) -> Count { @counts.max() else 0 }

pub fn Counts.total(self) -> Count { @counts.sum() }

fn Counts.buckets(self) -> List<(Bucket, Count)> {
  var used = List<(Bucket, Count)>()
  for index, count in @counts {
    if count > 0 { used.push((bucket_at(index), count)) }
  }

  used
}

fn Counts.percentile(self, percent: Percent) -> Bucket? {
  var left = max((@counts.sum() * percent.units + 99_999_999) / 100_000_000, 1)
  for index, count in @counts {
    if left <= count { return bucket_at(index) }
    left -= count
  }

  none
}

const usual_percents: List<Percent> = [0, 50, 99, 99.9, 100]

pub fn Counts.agrees_with(self, histogram: Histogram) -> Bool {
  histogram.total == @counts.sum()
    and histogram.buckets() == @buckets()
    and usual_percents.all(percent => histogram.percentile(percent) == @percentile(percent))
}

pub data Views { raw: Counts = Counts.new(), estimated: Counts = Counts.new() }

pub fn Views.record(edit self, delay: Delay, spacing: Spacing?) {
  @raw.add_in(bucket_of(delay), 1)
  expected = spacing else return
  var longest = delay - expected
  while longest >= expected {
    index = bucket_of(longest)
    count = (longest - max(low_of(index), expected)) / expected + 1
    @estimated.add_in(index, count)
    longest -= count * expected
  }
}

pub fn sum_of(intervals: [Views]) -> Views {
  var sum = Views {}
  for each in intervals {
    sum.raw.add(each.raw)
    sum.estimated.add(each.estimated)
  }

  sum
}

pub fn Views.agrees_with(self, interval: Interval) -> Bool {
  var corrected = copy @raw
  corrected.add(@estimated)
  @raw.agrees_with(interval.raw)
    and @estimated.agrees_with(interval.estimated)
    and corrected.agrees_with(interval.corrected())
}
