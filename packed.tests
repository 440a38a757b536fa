import random
import ./buckets { bucket_count }
import ./row { Count }

fn round_trips(interval: Interval) -> Bool {
  back = pack(interval).unpack()
  back.raw.buckets() == interval.raw.buckets()
    and back.raw.total == interval.raw.total
    and back.estimated.buckets() == interval.estimated.buckets()
    and back.estimated.total == interval.estimated.total
}

// A run of neighboring buckets, whose counts have a floor and a spread of any size.
fn add_run(edit histogram: Histogram, edit rng: random.Rng) {
  floor = rng.next() >> rng.between(7, 63)
  shift = rng.between(7, 63)
  start = rng.below(bucket_count)
  for index in start..min(start + rng.below(100), bucket_count) {
    histogram.add_in(index, Count(floor + (rng.next() >> shift)))
  }
}

test "an interval is unpacked as it was packed" (seed: u32) {
  var interval = Interval {}, rng = random.new(seed)
  for _ in 0..rng.below(4) { add_run(edit interval.raw, edit rng) }
  for _ in 0..rng.below(4) { add_run(edit interval.estimated, edit rng) }
  expect round_trips(interval)
}

test "counts on either side of a narrow row's limit are unpacked as they were packed" {
  most = Count(Int.max_value())
  var interval = Interval {}
  interval.raw.add_in(0, 1)
  interval.estimated.add_in(each(0, bucket_count - 1), each(most, most + 1))
  expect round_trips(interval)
}

test "a row of equal counts takes two bytes for each block" {
  var interval = Interval {}
  for index in 256..384 { interval.raw.add_in(index, 100) }
  expect pack(interval).form is :bytes(bytes) and bytes.size == 2 * 8 + 4 * 2
}
