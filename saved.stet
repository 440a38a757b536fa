// An interval's counts as an entry has them, in a log and in memory. Unlike a window's packed form,
// this holds any counts, can be read from bytes that nobody has checked, and must never change.
//
// The raw counts come first, and then the estimates. Each goes through all the buckets in order. A
// used bucket is its count, and a run of empty ones is a 0 followed by the run's length.

import cursor { Cursor }
import ./buckets { BucketIndex, bucket_count }
import ./digits { Damaged, is_seven_bit, number_bytes, put_number, read_number }
import ./histogram { Histogram, counts_add_up }
import ./interval { Interval, View }
import ./row { Count }

const damaged = "the bytes are what `save` wrote"

// `contents` is the interval that was saved. Like each `written` below, it's only there for the
// proofs, and takes no room.
pub type Saved { pub readonly bytes: List<u8>, pub readonly contents: ProofOnly<Interval> }
  claim @bytes == interval_bytes(@contents)

pub fn save(interval: Interval) -> Saved {
  claim identical(result.contents, interval)

  var bytes = List<u8>()
  put_histogram(edit bytes, interval.raw)
  put_histogram(edit bytes, interval.estimated)

  // The copy has no spare capacity.
  Saved { bytes: copy bytes[..], contents: proof_only(interval) }
}

pub fn Saved.interval(self) -> Interval {
  claim never panics
  claim have_same_counts(result, @contents)

  var input = cursor.new(@bytes)
  read_interval(edit input) catch _ { panic(damaged) }
}

// Whether this has at least the other's count in every bucket, raw and estimated.
pub fn Saved.includes(self, other: Saved) -> Bool {
  claim never panics
  claim result == every view: View, index: BucketIndex {
    @contents.count_in(view, index) >= other.contents.count_in(view, index)
  }

  var mine = cursor.new(@bytes), theirs = cursor.new(other.bytes)
  (has_at_least(edit mine, edit theirs, proof_only((@contents.raw, other.contents.raw)))
      and has_at_least(
        edit mine,
        edit theirs,
        proof_only((@contents.estimated, other.contents.estimated)),
      )) catch _ {
    panic(damaged)
  }
}

pub fn read_interval(edit input: Cursor) -> Interval fails Damaged {
  claim every written: Interval {
    if (old input.rest).starts_with(interval_bytes(written)) {
      succeeds
        and have_same_counts(result, written)
        and old input.rest == interval_bytes(written) + input.rest
    }
  }

  raw = read_histogram(edit input)
  Interval { raw, estimated: read_histogram(edit input) }
}

fn put_histogram(edit bytes: List<u8>, histogram: Histogram) {
  claim bytes == old bytes + bytes_from(histogram, 0)

  var index = 0
  while index < bucket_count {
    invariant bytes + bytes_from(histogram, index) == old bytes + bytes_from(histogram, 0)

    count = histogram.count_in(index)
    put_number(edit bytes, count)
    if count > 0 {
      index += 1
    } else {
      next = histogram.next_used(index)
      put_number(edit bytes, next - index)
      index = next
    }
  }
}

fn read_histogram(edit input: Cursor) -> Histogram fails Damaged {
  claim never panics
  claim every written: Histogram {
    if (old input.rest).starts_with(bytes_from(written, 0)) {
      succeeds
        and result.total == written.total
        and (every index: BucketIndex { result.count_in(index) == written.count_in(index) })
        and old input.rest == bytes_from(written, 0) + input.rest
    }
  }

  var histogram = Histogram.new(), index = 0
  while index < bucket_count {
    invariant 0 <= index <= bucket_count
    invariant every written: Histogram {
      if (old input.rest).starts_with(bytes_from(written, 0)) {
        is_at(input.rest, written, index, old input.rest)
          and histogram.total == written.count_before(index)
          and every each: BucketIndex {
            histogram.count_in(each) == if each < index { written.count_in(each) } else { 0 }
          }
      }
    }

    prove every written: Histogram {
      written.count_before(step_end(written, index))
          == written.count_before(index) + written.count_in(index)
        and written.count_before(step_end(written, index)) <= written.total
    } by {
      counts_add_up(written, index, step_end(written, index))
    }

    (count, next) = read_step(edit input, index)
    if count > i128.max_value() - histogram.total { fail Damaged {} }
    if count > 0 { histogram.add_in(index, count) }
    index = next
  }

  histogram
}

// Reads a histogram from each, unless it finds a bucket in which the first has fewer samples.
fn has_at_least(
  edit mine: Cursor,
  edit theirs: Cursor,
  written: ProofOnly<(Histogram, Histogram)>,
) -> Bool fails Damaged {
  proved require mine.rest.starts_with(bytes_from(written.0, 0))
  proved require theirs.rest.starts_with(bytes_from(written.1, 0))
  claim succeeds
    and result
      == every index: BucketIndex { written.0.count_in(index) >= written.1.count_in(index) }

  claim if succeeds and result {
    old mine.rest == bytes_from(written.0, 0) + mine.rest
      and old theirs.rest == bytes_from(written.1, 0) + theirs.rest
  }

  var my_next = 0, their_next = 0
  while min(my_next, their_next) < bucket_count {
    invariant 0 <= my_next <= bucket_count and 0 <= their_next <= bucket_count
    invariant is_at(mine.rest, written.0, my_next, old mine.rest)
    invariant is_at(theirs.rest, written.1, their_next, old theirs.rest)
    invariant every each in their_next..my_next { written.0.count_in(each) == 0 }
    invariant every each in my_next..their_next { written.1.count_in(each) == 0 }
    invariant every each in 0..min(my_next, their_next) {
      written.0.count_in(each) >= written.1.count_in(each)
    }

    index = min(my_next, their_next)
    var my_count = Count(0), their_count = Count(0)
    if my_next == index { (my_count, my_next) = read_step(edit mine, index) }
    if their_next == index { (their_count, their_next) = read_step(edit theirs, index) }
    if my_count < their_count { return false }
  }

  true
}

// Returns the count of this bucket, and the bucket that the input goes on from.
fn read_step(edit input: Cursor, index: BucketIndex) -> (Count, Int) fails Damaged {
  claim if succeeds { index < result.1 <= bucket_count }
  claim every written: Histogram {
    if (old input.rest).starts_with(step_bytes(written, index)) {
      succeeds
        and result == (written.count_in(index), step_end(written, index))
        and old input.rest == step_bytes(written, index) + input.rest
    }
  }

  count = read_number(edit input)
  if count > 0 { return (count, index + 1) }
  run = read_number(edit input)
  if not 1 <= run <= bucket_count - index { fail Damaged {} }
  (0, index + Int(run))
}

// The format, as the bytes that each part is written as.

pub spec fn interval_bytes(interval: Interval) -> List<u8> {
  claim is_seven_bit(result)

  bytes_from(interval.raw, 0) + bytes_from(interval.estimated, 0)
}

spec fn bytes_from(histogram: Histogram, index: Int) -> List<u8> {
  claim is_seven_bit(result)
  decreases bucket_count - index

  if not 0 <= index < bucket_count { return [] }
  step_bytes(histogram, index) + bytes_from(histogram, step_end(histogram, index))
}

spec fn step_bytes(histogram: Histogram, index: BucketIndex) -> List<u8> {
  count = histogram.count_in(index)
  number_bytes(count) + if count > 0 { [] } else { number_bytes(run_end(histogram, index) - index) }
}

spec fn step_end(histogram: Histogram, index: BucketIndex) -> Int {
  claim index < result <= bucket_count
  claim every each in index + 1..result { histogram.count_in(each) == 0 }

  if histogram.count_in(index) > 0 { index + 1 } else { run_end(histogram, index) }
}

// Where a run of empty buckets ends.
spec fn run_end(histogram: Histogram, index: Int) -> Int {
  require 0 <= index <= bucket_count
  claim index <= result <= bucket_count
    and every each in index..result { histogram.count_in(each) == 0 }
  claim result == bucket_count or histogram.count_in(result) > 0
  decreases bucket_count - index

  if index == bucket_count or histogram.count_in(index) > 0 {
    index
  } else {
    run_end(histogram, index + 1)
  }
}

// Whether `rest` is what's left of `input` once its histogram has been read up to this bucket.
spec fn is_at(rest: [u8], written: Histogram, index: Int, input: [u8]) -> Bool {
  size = bytes_from(written, 0).size
  size <= input.size and rest == bytes_from(written, index) + input[size..]
}

pub spec fn have_same_counts(one: Interval, other: Interval) -> Bool {
  one.raw.total == other.raw.total
    and one.estimated.total == other.estimated.total
    and every index: BucketIndex {
      one.raw.count_in(index) == other.raw.count_in(index)
        and one.estimated.count_in(index) == other.estimated.count_in(index)
    }
}

// So the bytes don't depend on how a histogram came by its counts.
pub proof fn same_counts_same_bytes(one: Interval, other: Interval) {
  require have_same_counts(one, other)
  claim interval_bytes(one) == interval_bytes(other)

  same_bytes_from(one.raw, other.raw, 0)
  same_bytes_from(one.estimated, other.estimated, 0)
}

proof fn same_bytes_from(one: Histogram, other: Histogram, index: Int) {
  require 0 <= index <= bucket_count
  require every each: BucketIndex { one.count_in(each) == other.count_in(each) }
  claim bytes_from(one, index) == bytes_from(other, index)
  decreases bucket_count - index

  if index < bucket_count { same_bytes_from(one, other, step_end(one, index)) }
}
