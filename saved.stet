// An interval's counts as an entry has them, in a log and in memory. Unlike a window's packed form,
// this holds any counts, can be read from bytes that nobody has checked, and must never change.
//
// The raw counts come first, and then the estimates. Each goes through all the buckets in order. A
// used bucket is its count, and a run of empty ones is a 0 followed by the run's length.

import cursor { Cursor }
import ./buckets { BucketIndex, bucket_count }
import ./digits { Damaged, put_number, read_number }
import ./histogram { Histogram }
import ./interval { Interval }

pub type Saved { pub readonly bytes: List<u8> }

pub fn save(interval: Interval) -> Saved {
  var bytes = List<u8>()
  put_histogram(edit bytes, interval.raw)
  put_histogram(edit bytes, interval.estimated)
  Saved { bytes: copy bytes[..] }  // The copy has no spare capacity.
}

pub fn Saved.interval(self) -> Interval {
  var input = cursor.new(@bytes)
  read_interval(edit input) catch _ { panic("the bytes are what `save` wrote") }
}

pub fn read_interval(edit input: Cursor) -> Interval fails Damaged {
  raw = read_histogram(edit input)
  Interval { raw, estimated: read_histogram(edit input) }
}

fn put_histogram(edit bytes: List<u8>, histogram: Histogram) {
  var index = 0
  while index < bucket_count {
    count = histogram.count_in(index)
    put_number(edit bytes, count)
    if count > 0 {
      index += 1
    } else {
      next = histogram.next_used(index)
      put_number(edit bytes, next - index)
      index = next
    }
  }
}

fn read_histogram(edit input: Cursor) -> Histogram fails Damaged {
  var histogram = Histogram.new(), index = 0
  while index < bucket_count {
    count = read_number(edit input)
    if count > 0 {
      if count > i128.max_value() - histogram.total { fail Damaged {} }
      histogram.add_in(index, count)
      index += 1
    } else {
      run = read_number(edit input)
      if not 1 <= run <= bucket_count - index { fail Damaged {} }
      index += Int(run)
    }
  }

  histogram
}
