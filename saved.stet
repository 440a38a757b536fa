// An interval's counts as an entry has them, in a log and in memory. Unlike a window's packed form,
// this holds any counts, can be read from bytes that nobody has checked, and must never change.
//
// The raw counts come first, and then the estimates. Each goes through all the buckets in order. A
// used bucket is its count, and a run of empty ones is a 0 followed by the run's length.

import cursor { Cursor }
import ./buckets { BucketIndex, bucket_count }
import ./digits { Damaged, put_number, read_number }
import ./histogram { Histogram }
import ./interval { Interval }
import ./row { Count }

const damaged = "the bytes are what `save` wrote"

pub type Saved { pub readonly bytes: List<u8> }

pub fn save(interval: Interval) -> Saved {
  var bytes = List<u8>()
  put_histogram(edit bytes, interval.raw)
  put_histogram(edit bytes, interval.estimated)
  Saved { bytes: copy bytes[..] }  // The copy has no spare capacity.
}

pub fn Saved.interval(self) -> Interval {
  var input = cursor.new(@bytes)
  read_interval(edit input) catch _ { panic(damaged) }
}

// Whether this has at least the other's count in every bucket, raw and estimated.
pub fn Saved.includes(self, other: Saved) -> Bool {
  var mine = cursor.new(@bytes), theirs = cursor.new(other.bytes)
  (has_at_least(edit mine, edit theirs) and has_at_least(edit mine, edit theirs)) catch _ {
    panic(damaged)
  }
}

pub fn read_interval(edit input: Cursor) -> Interval fails Damaged {
  raw = read_histogram(edit input)
  Interval { raw, estimated: read_histogram(edit input) }
}

fn put_histogram(edit bytes: List<u8>, histogram: Histogram) {
  var index = 0
  while index < bucket_count {
    count = histogram.count_in(index)
    put_number(edit bytes, count)
    if count > 0 {
      index += 1
    } else {
      next = histogram.next_used(index)
      put_number(edit bytes, next - index)
      index = next
    }
  }
}

fn read_histogram(edit input: Cursor) -> Histogram fails Damaged {
  var histogram = Histogram.new(), index = 0
  while index < bucket_count {
    (count, next) = read_step(edit input, index)
    if count > i128.max_value() - histogram.total { fail Damaged {} }
    if count > 0 { histogram.add_in(index, count) }
    index = next
  }

  histogram
}

// Reads a histogram from each, unless it finds a bucket in which the first has fewer samples.
fn has_at_least(edit mine: Cursor, edit theirs: Cursor) -> Bool fails Damaged {
  var my_next = 0, their_next = 0
  while min(my_next, their_next) < bucket_count {
    index = min(my_next, their_next)
    var my_count = Count(0), their_count = Count(0)
    if my_next == index { (my_count, my_next) = read_step(edit mine, index) }
    if their_next == index { (their_count, their_next) = read_step(edit theirs, index) }
    if my_count < their_count { return false }
  }

  true
}

// Returns the count of this bucket, and the bucket that the input goes on from.
fn read_step(edit input: Cursor, index: BucketIndex) -> (Count, Int) fails Damaged {
  count = read_number(edit input)
  if count > 0 { return (count, index + 1) }
  run = read_number(edit input)
  if not 1 <= run <= bucket_count - index { fail Damaged {} }
  (0, index + Int(run))
}
