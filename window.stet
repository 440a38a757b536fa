// A rolling window over the latest intervals.

import ./buckets { BucketIndex }
import ./interval { Interval, View }
import ./packed { Packed, pack }
import ./row

// `sum` is kept up to date, so a report costs the same however long the window is.
pub type Window {
  length: Int,
  intervals: Deque<Packed> = Deque(),  // The oldest is first.
  pub readonly sum: Interval = Interval {},
} where 1 <= length and intervals.size <= length
  claim is_sum_of(@sum, @contents())

// Returns an empty window that holds the latest `length` intervals.
pub fn Window.new(length: Int) -> Window {
  require length >= 1
  claim result.length == length and result.intervals.is_empty()

  Window { length }
}

// Adds an interval, even an empty one, and drops the oldest if the window was full.
pub fn Window.push(edit self, take interval: Interval) {
  spec all = (old self).contents() + [old interval]
  spec latest = all[max(all.size - old @length, 0)..]

  claim identical(@contents(), latest) and @length == old @length
  claim is_sum_of(@sum, latest)
  claim never panics except [row.plus]

  if @intervals.size == @length and @intervals.pop_front() is some(oldest) {
    @sum.subtract(oldest.unpack())
  }

  @sum.add(interval)
  @intervals.push_back(pack(interval))
}

spec fn Window.contents(self) -> List<Interval> { @intervals.map(packed => packed.contents) }

spec fn is_sum_of(sum: Interval, intervals: [Interval]) -> Bool {
  every view: View, index: BucketIndex {
    sum.count_in(view, index) == intervals.sum(each => each.count_in(view, index))
  }
}
