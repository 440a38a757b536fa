// A rolling window over the latest intervals.

import ./buckets { BucketIndex }
import ./interval { Interval }

// `sum` is kept up to date, so a report costs the same however long the window is.
pub type Window {
  length: Int,
  intervals: List<Interval> = [],  // The oldest is first.
  pub readonly sum: Interval = Interval {},
} where 1 <= length and intervals.size <= length
  claim every index: BucketIndex {
    @sum.raw.count_in(index) == @intervals.sum(each => each.raw.count_in(index))
  }

  claim every index: BucketIndex {
    @sum.estimated.count_in(index) == @intervals.sum(each => each.estimated.count_in(index))
  }

// Returns an empty window that holds the latest `length` intervals.
pub fn Window.new(length: Int) -> Window {
  require length >= 1
  claim result.length == length and result.intervals.is_empty()

  Window { length }
}

// Adds an interval, even an empty one, and drops the oldest if the window was full.
pub fn Window.push(edit self, take interval: Interval) {
  spec all = old @intervals + [old interval]

  claim identical(@intervals, all[max(all.size - @length, 0)..]) and @length == old @length

  if @intervals.size == @length {
    oldest = @intervals.remove(0)
    @sum.raw.subtract(oldest.raw)
    @sum.estimated.subtract(oldest.estimated)
  }

  @sum.raw.add(interval.raw)
  @sum.estimated.add(interval.estimated)
  @intervals.push(interval)
}
