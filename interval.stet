// What was collected for one stretch of time.

import ./buckets { BucketIndex }
import ./histogram { Histogram }

pub data Interval {
  // One sample for each delay that was recorded.
  raw: Histogram = Histogram.new(),

  // Only the samples that stalls are estimated to have hidden.
  estimated: Histogram = Histogram.new(),
}

// This lets a claim say one thing of both histograms.
pub type View = raw | estimated

internal spec fn Interval.count_in(self, view: View, index: BucketIndex) -> Int {
  if view is :raw { @raw.count_in(index) } else { @estimated.count_in(index) }
}

// Returns the raw and estimated samples together, which is what a steady client would have seen.
pub fn Interval.corrected(self) -> Histogram {
  claim result.total == @raw.total + @estimated.total
  claim every index: BucketIndex {
    result.count_in(index) == @raw.count_in(index) + @estimated.count_in(index)
  }

  var both = copy @raw
  both.add(@estimated)
  both
}

internal fn Interval.add(edit self, other: Interval) {
  claim @raw.total == old @raw.total + other.raw.total
  claim @estimated.total == old @estimated.total + other.estimated.total
  claim every view: View, index: BucketIndex {
    @count_in(view, index) == (old self).count_in(view, index) + other.count_in(view, index)
  }

  @raw.add(other.raw)
  @estimated.add(other.estimated)
}

// Takes out an interval that was added earlier.
internal fn Interval.subtract(edit self, other: Interval) {
  proved require every view: View, index: BucketIndex {
    other.count_in(view, index) <= @count_in(view, index)
  }

  claim every view: View, index: BucketIndex {
    @count_in(view, index) == (old self).count_in(view, index) - other.count_in(view, index)
  }

  @raw.subtract(other.raw)
  @estimated.subtract(other.estimated)
}
