// The counts of one doubling's buckets, with their total. The total lets a search or a sum skip the
// whole row.
//
// It takes the claims to show that adding and subtracting keep each count in range, so a build
// keeps those guards. README.md explains the "counted:" note that callers get for them.

import ./buckets { Column, row_size }

// One stall can hide nearly 2^63 samples, so an Int couldn't hold the count for two.
pub type Count = i128 where 0 <= it

pub type NarrowCount = Int where 0 <= it
pub type NarrowCounts = [NarrowCount; row_size]

// A row stays narrow until its total outgrows an Int. Narrow counts can be added as vectors.
type Counts = narrow(NarrowCounts) | wide(Box<[Count; row_size]>)

pub type Row { counts: Counts, pub readonly total: Count }
  claim @total == @count_before(row_size)
  claim @counts is :wide(_) or @total <= Int.max_value()

pub inline fn Row.new() -> Row {
  claim result.total == 0 and every column: Column { result.count_in(column) == 0 }

  Row { counts: :narrow([0; row_size]), total: 0 }
}

pub simd fn Row.of(counts: NarrowCounts) -> Row {
  claim every column: Column { result.count_in(column) == counts[column] }

  if counts.count(count => count > Int.max_value() / row_size) > 0 {
    return Row.of_wide(widened(counts))
  }

  var total = 0
  for count in counts { total += count }

  Row { counts: :narrow(counts), total }
}

pub fn Row.of_wide(counts: [Count; row_size]) -> Row {
  claim every column: Column { result.count_in(column) == counts[column] }

  var total = Count(0)
  for count in counts { total = plus(total, count) }
  if total > Int.max_value() { return Row { counts: :wide(Box.of(counts)), total } }

  var narrow = [NarrowCount(0); row_size]
  for column in 0..row_size { narrow[column] = Int(counts[column]) }
  Row { counts: :narrow(narrow), total }
}

fn widened(counts: NarrowCounts) -> [Count; row_size] {
  claim every column: Column { result[column] == counts[column] }

  var wide = [Count(0); row_size]
  for column in 0..row_size { wide[column] = counts[column] }
  wide
}

pub fn Row.narrow_counts(self) -> read NarrowCounts? {
  if @counts is :narrow(counts) { counts } else { none }
}

pub fn Row.count_in(self, column: Column) -> Count {
  match @counts {
    :narrow(counts) => counts[column]
    :wide(counts) => counts[column]
  }
}

pub fn Row.add_in(edit self, column: Column, count: Count) {
  claim @total == old @total + count
  claim every other: Column {
    @count_in(other) == (old self).count_in(other) + if other == column { count } else { 0 }
  }

  prove @count_in(column) <= @total
  total = plus(@total, count)
  if total > Int.max_value() and @counts is :narrow(counts) {
    @counts = :wide(Box.of(widened(counts)))
  }

  match edit @counts {
    :narrow(counts) => counts[column] += Int(count)
    :wide(counts) => counts[column] = plus(counts[column], count)
  }

  @total = total
}

pub simd fn Row.add(edit self, other: Row) {
  claim @total == old @total + other.total
  claim every column: Column {
    @count_in(column) == (old self).count_in(column) + other.count_in(column)
  }

  total = plus(@total, other.total)
  if total <= Int.max_value() and edit @counts is :narrow(mine) and other.counts is :narrow(more) {
    for column in 0..row_size { mine[column] += more[column] }
    @total = total
    return
  }

  for column in 0..row_size {
    invariant @total == old @total + other.count_before(column)
    invariant every each: Column {
      @count_in(each)
        == (old self).count_in(each) + if each < column { other.count_in(each) } else { 0 }
    }

    @add_in(column, other.count_in(column))
  }
}

// Takes out samples that were added earlier.
pub simd fn Row.subtract(edit self, other: Row) {
  proved require every column: Column { other.count_in(column) <= @count_in(column) }
  claim @total == old @total - other.total
  claim every column: Column {
    @count_in(column) == (old self).count_in(column) - other.count_in(column)
  }

  if edit @counts is :narrow(mine) and other.counts is :narrow(fewer) {
    for column in 0..row_size { mine[column] -= fewer[column] }
    @total -= other.total
    return
  }

  for column in 0..row_size {
    invariant @total == old @total - other.count_before(column)
    invariant every each: Column {
      @count_in(each)
        == (old self).count_in(each) - if each < column { other.count_in(each) } else { 0 }
    }

    @subtract_in(column, other.count_in(column))
  }
}

fn Row.subtract_in(edit self, column: Column, count: Count) {
  proved require count <= @count_in(column)
  claim @total == old @total - count
  claim every other: Column {
    @count_in(other) == (old self).count_in(other) - if other == column { count } else { 0 }
  }

  match edit @counts {
    :narrow(counts) => counts[column] -= Int(count)
    :wide(counts) => counts[column] -= count
  }

  @total -= count
}

// Returns the column of the sample at this position in sorted order, counting from 1.
pub fn Row.column_of_rank(self, rank: Count) -> Column {
  require 1 <= rank <= @total
  claim @count_before(result) < rank <= @count_before(result + 1)

  var left = rank
  for column in 0..row_size {
    invariant left == rank - @count_before(column)

    count = @count_in(column)
    if left <= count { return column }
    left -= count
  }

  panic("the counts add up to the total")
}

pub inline fn plus(a: Count, b: Count) -> Count {
  claim result == a + b

  a.checked_add(b) else panic("there are fewer than 2^127 samples")
}

// The number of samples in the columns before this one.
pub spec fn Row.count_before(self, column: Int) -> Int {
  end = max(0, min(column, row_size))
  match @counts {
    :narrow(counts) => counts[..end].sum()
    :wide(counts) => counts[..end].sum()
  }
}
