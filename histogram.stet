// The counts that reports are read from, and their percentiles.

import ./buckets { Bucket, BucketIndex, bucket_at, bucket_count }

// One stall can hide nearly 2^63 samples, so an Int couldn't hold the count for two.
pub type Count = i128 where 0 <= it

// This is exact, where a float would make 99.9% of 1,000 a little more than 999.
pub type Percent = Decimal(6) where 0 <= it <= 100

const units_in_100_percent = 100_000_000

const reported_percentiles: List<(Text, Percent)> = [
  ("p50", 50),
  ("p99", 99),
  ("p99.9", 99.9),
  ("max", 100),
]

// `counts` stops at the highest bucket that has been used, which keeps the intervals in a window
// small.
pub type Histogram { counts: List<Count> = [], pub readonly total: Count = 0 }
  where counts.size <= bucket_count
  claim @total == @counts.sum()

pub fn Histogram.new() -> Histogram {
  claim result.total == 0
  claim every index: BucketIndex { result.count_in(index) == 0 }

  Histogram {}
}

// Returns the bucket that contains the smallest sample which `percent` of the samples don't exceed.
// So 0 gives the minimum and 100 the maximum. An empty histogram has no percentiles.
pub fn Histogram.percentile(self, percent: Percent) -> Bucket? {
  claim (result is none) == (@total == 0)
  claim if result is some(bucket) {
    any index: BucketIndex {
      bucket == bucket_at(index) and @has_percentile_in(index, percent)
    }
  }

  if @total == 0 { return none }
  index = @index_of_rank(rank_of(percent, @total))
  bucket_at(index)
}

// Returns each bucket that has samples, with its count, from the shortest delays to the longest.
pub fn Histogram.buckets(self) -> List<(Bucket, Count)> {
  var used = List<(Bucket, Count)>()
  for index, count in @counts {
    if count > 0 { used.push((bucket_at(index), count)) }
  }

  used
}

// A one-line report. Each figure is the top of its bucket, so it never understates a delay.
pub Histogram is Shown {
  fn text(self) -> Text {
    var line = "count={@total}"
    for (label, percent) in reported_percentiles {
      if @percentile(percent) is some(bucket) { line.add(" {label}={bucket.high}") }
    }

    line
  }
}

// Adds all of another histogram's samples to this one.
pub fn Histogram.add(edit self, other: Histogram) {
  claim @total == old @total + other.total
  claim every index: BucketIndex {
    @count_in(index) == (old self).count_in(index) + other.count_in(index)
  }

  for index, count in other.counts {
    invariant @total == old @total + other.counts[..index].sum()

    @add_in(index, count)
  }
}

// Takes out samples that were added earlier.
internal fn Histogram.subtract(edit self, other: Histogram) {
  proved require every index: BucketIndex { other.count_in(index) <= @count_in(index) }
  claim every index: BucketIndex {
    @count_in(index) == (old self).count_in(index) - other.count_in(index)
  }

  for index, count in other.counts {
    invariant every each: BucketIndex {
      @count_in(each)
        == (old self).count_in(each) - if each < index { other.count_in(each) } else { 0 }
    }

    if count > 0 { @subtract_in(index, count) }
  }
}

fn Histogram.subtract_in(edit self, index: BucketIndex, count: Count) {
  proved require 0 < count <= @count_in(index)
  claim every other: BucketIndex {
    @count_in(other) == (old self).count_in(other) - if other == index { count } else { 0 }
  }

  @counts[index] -= count
  @total -= count
}

internal fn Histogram.count_in(self, index: BucketIndex) -> Count {
  if index < @counts.size { @counts[index] } else { 0 }
}

internal fn Histogram.add_in(edit self, index: BucketIndex, count: Count) {
  claim @total == old @total + count
  claim every other: BucketIndex {
    @count_in(other) == (old self).count_in(other) + if other == index { count } else { 0 }
  }

  @counts.grow_to(index + 1, 0)
  @counts[index] = plus(@counts[index], count)
  @total = plus(@total, count)
}

// Returns the bucket of the sample at this position in sorted order, counting from 1.
fn Histogram.index_of_rank(self, rank: Count) -> BucketIndex {
  require 1 <= rank <= @total
  claim result < @counts.size
  claim @counts[..result].sum() < rank <= @counts[..result + 1].sum()

  var left = rank
  for index, count in @counts {
    if left <= count { return index }
    left -= count
  }

  panic("the counts add up to the total")
}

// Returns `percent` of `total`, rounded up, and at least 1.
fn rank_of(percent: Percent, total: Count) -> Count {
  require total >= 1
  claim 1 <= result <= total
  claim result == exact_rank(percent, total)

  // Dividing first keeps the products from overflowing.
  whole = total / units_in_100_percent * percent.units
  rest = Int(total % units_in_100_percent) * percent.units
  max(whole + rest.ceil_div(units_in_100_percent), 1)
}

fn plus(a: Count, b: Count) -> Count {
  claim result == a + b

  a.checked_add(b) else panic("there are fewer than 2^127 samples")
}

// The number of samples in the buckets before this one.
internal spec fn Histogram.count_before(self, index: Int) -> Int {
  @counts[..max(0, min(index, @counts.size))].sum()
}

internal spec fn Histogram.has_percentile_in(self, index: Int, percent: Percent) -> Bool {
  @count_before(index) < exact_rank(percent, @total) <= @count_before(index + 1)
}

// The first position, counting from 1, that has `percent` of `total` samples at or before it.
spec fn exact_rank(percent: Percent, total: Int) -> Int {
  max((total * percent.units).ceil_div(100_000_000), 1)
}
