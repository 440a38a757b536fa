// The counts that reports are read from, and their percentiles.

import ./buckets {
  Bucket, BucketIndex, Column, RowIndex, bucket_at, bucket_count, row_count, row_size,
}
import ./row { Count, Row, plus }

// This is exact, where a float would make 99.9% of 1,000 a little more than 999.
pub type Percent = Decimal(6) where 0 <= it <= 100

const units_in_100_percent = 100_000_000

const reported_percentiles: List<(Text, Percent)> = [
  ("p50", 50),
  ("p99", 99),
  ("p99.9", 99.9),
  ("max", 100),
]

// `rows` stops at the highest that has been used.
pub type Histogram { internal readonly rows: List<Row> = [], pub readonly total: Count = 0 }
  where rows.size <= row_count
  claim @total == @rows.sum(row => row.total)

pub fn Histogram.new() -> Histogram {
  claim result.total == 0
  claim every index: BucketIndex { result.count_in(index) == 0 }

  Histogram {}
}

// Returns an empty histogram that won't have to grow for its first `rows` rows.
internal fn Histogram.with_room(rows: Int) -> Histogram {
  claim every index: BucketIndex { result.count_in(index) == 0 }

  var histogram = Histogram {}
  histogram.rows.reserve_exact(rows)
  histogram
}

// Returns the bucket that contains the smallest sample which `percent` of the samples don't exceed.
// So 0 gives the minimum and 100 the maximum. An empty histogram has no percentiles.
pub fn Histogram.percentile(self, percent: Percent) -> Bucket? {
  claim (result is none) == (@total == 0)
  claim if result is some(bucket) {
    any index: BucketIndex {
      bucket == bucket_at(index) and @has_percentile_in(index, percent)
    }
  }

  if @total == 0 { return none }
  index = @index_of_rank(rank_of(percent, @total))
  bucket_at(index)
}

// Returns each bucket that has samples, with its count, from the shortest delays to the longest.
pub fn Histogram.buckets(self) -> List<(Bucket, Count)> {
  claim result == @buckets_before(bucket_count)

  var used = List<(Bucket, Count)>()
  for at, row in @rows {
    invariant used == @buckets_before(at * row_size)

    if row.total == 0 {
      proof empty_buckets_are_skipped(self, at * row_size, (at + 1) * row_size)
      continue
    }

    for column in 0..row_size {
      invariant used == @buckets_before(at * row_size + column)

      count = row.count_in(column)
      if count > 0 { used.push((bucket_at(at * row_size + column), count)) }
    }
  }

  proof empty_buckets_are_skipped(self, @rows.size * row_size, bucket_count)
  used
}

// A one-line report. Each figure is the top of its bucket, so it never understates a delay.
pub Histogram is Shown {
  fn text(self) -> Text {
    var line = "count={@total}"
    for (label, percent) in reported_percentiles {
      if @percentile(percent) is some(bucket) { line.add(" {label}={bucket.high}") }
    }

    line
  }
}

// Adds all of another histogram's samples to this one.
pub fn Histogram.add(edit self, other: Histogram) {
  claim @total == old @total + other.total
  claim every index: BucketIndex {
    @count_in(index) == (old self).count_in(index) + other.count_in(index)
  }

  for at, row in other.rows {
    invariant @total == old @total + other.rows[..at].sum(each => each.total)
    invariant every index: BucketIndex {
      @count_in(index)
        == (old self).count_in(index)
          + if index / row_size < at { other.count_in(index) } else { 0 }
    }

    if row.total > 0 { @add_row(at, row) }
  }
}

// Takes out samples that were added earlier.
internal fn Histogram.subtract(edit self, other: Histogram) {
  proved require every index: BucketIndex { other.count_in(index) <= @count_in(index) }
  claim never panics
  claim every index: BucketIndex {
    @count_in(index) == (old self).count_in(index) - other.count_in(index)
  }

  for at, row in other.rows {
    invariant every index: BucketIndex {
      @count_in(index)
        == (old self).count_in(index)
          - if index / row_size < at { other.count_in(index) } else { 0 }
    }

    if row.total > 0 { @subtract_row(at, row) }
  }
}

fn Histogram.subtract_row(edit self, at: RowIndex, row: Row) {
  proved require row.total > 0
  proved require every column: Column { row.count_in(column) <= @count_in(at * row_size + column) }
  claim every index: BucketIndex {
    @count_in(index)
      == (old self).count_in(index)
        - if index / row_size == at { row.count_in(index % row_size) } else { 0 }
  }

  @rows[at].subtract(row)
  @total -= row.total
}

internal fn Histogram.count_in(self, index: BucketIndex) -> Count {
  at = index / row_size
  if at < @rows.size { @rows[at].count_in(index % row_size) } else { 0 }
}

// Returns the first bucket from this one on that has samples, or `bucket_count` if there's none.
internal fn Histogram.next_used(self, from: BucketIndex) -> Int {
  claim from <= result <= bucket_count and every index in from..result { @count_in(index) == 0 }
  claim result == bucket_count or @count_in(result) > 0

  var index = Int(from)
  while index / row_size < @rows.size {
    if @count_in(index) > 0 { return index }
    index += if @rows[index / row_size].total == 0 { row_size - index % row_size } else { 1 }
  }

  bucket_count
}

internal fn Histogram.add_in(edit self, index: BucketIndex, count: Count) {
  claim @total == old @total + count
  claim every other: BucketIndex {
    @count_in(other) == (old self).count_in(other) + if other == index { count } else { 0 }
  }

  @reach(index / row_size)
  prove @rows[index / row_size].total <= @total
  @rows[index / row_size].add_in(index % row_size, count)
  @total = plus(@total, count)
}

internal fn Histogram.add_row(edit self, at: RowIndex, row: Row) {
  claim @total == old @total + row.total
  claim every index: BucketIndex {
    @count_in(index)
      == (old self).count_in(index)
        + if index / row_size == at { row.count_in(index % row_size) } else { 0 }
  }

  @reach(at)
  @rows[at].add(row)
  @total = plus(@total, row.total)
}

inline fn Histogram.reach(edit self, at: RowIndex) {
  if at >= @rows.size { @rows.grow_to(at + 1, Row.new()) }
}

// Returns the bucket of the sample at this position in sorted order, counting from 1.
fn Histogram.index_of_rank(self, rank: Count) -> BucketIndex {
  require 1 <= rank <= @total
  claim @count_before(result) < rank <= @count_before(result + 1)

  var left = rank
  for at, row in @rows {
    if left <= row.total { return at * row_size + row.column_of_rank(left) }
    left -= row.total
  }

  panic("the rows add up to the total")
}

// Returns `percent` of `total`, rounded up, and at least 1.
fn rank_of(percent: Percent, total: Count) -> Count {
  require total >= 1
  claim 1 <= result <= total
  claim result == exact_rank(percent, total)

  // Dividing first keeps the products from overflowing.
  whole = total / units_in_100_percent * percent.units
  rest = Int(total % units_in_100_percent) * percent.units
  max(whole + rest.ceil_div(units_in_100_percent), 1)
}

// The number of samples in the buckets before this one.
internal spec fn Histogram.count_before(self, index: Int) -> Int {
  at = max(index, 0) / row_size
  if at >= @rows.size { return @rows.sum(row => row.total) }
  @rows[..at].sum(row => row.total) + @rows[at].count_before(max(index, 0) % row_size)
}

internal spec fn Histogram.has_percentile_in(self, index: Int, percent: Percent) -> Bool {
  @count_before(index) < exact_rank(percent, @total) <= @count_before(index + 1)
}

// The first position, counting from 1, that has `percent` of `total` samples at or before it.
spec fn exact_rank(percent: Percent, total: Int) -> Int {
  max((total * percent.units).ceil_div(100_000_000), 1)
}

spec fn Histogram.buckets_before(self, end: Int) -> List<(Bucket, Count)> {
  require 0 <= end <= bucket_count

  if end == 0 { return [] }
  count = @count_in(end - 1)
  @buckets_before(end - 1) + if count > 0 { [(bucket_at(end - 1), count)] } else { [] }
}

proof fn empty_buckets_are_skipped(histogram: Histogram, start: Int, end: Int) {
  require 0 <= start <= end <= bucket_count
  require every index in start..end { histogram.count_in(index) == 0 }
  claim histogram.buckets_before(end) == histogram.buckets_before(start)
  decreases end

  if start < end { empty_buckets_are_skipped(histogram, start, end - 1) }
}

internal proof fn counts_add_up(histogram: Histogram, index: BucketIndex, end: Int) {
  require index < end <= bucket_count
  require every each in index + 1..end { histogram.count_in(each) == 0 }
  claim histogram.count_before(end) == histogram.count_before(index) + histogram.count_in(index)
  claim histogram.count_before(end) <= histogram.total
  decreases end

  prove histogram.count_before(end) == histogram.count_before(end - 1) + histogram.count_in(end - 1)

  if index + 1 < end { counts_add_up(histogram, index, end - 1) }
}
