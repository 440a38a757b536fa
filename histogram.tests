import ./buckets { Delay, bucket_of }
import ./model

fn histogram_of(delays: [Delay]) -> Histogram {
  var histogram = Histogram.new()
  for delay in delays { histogram.add_in(bucket_of(delay), 1) }
  histogram
}

fn exactly(delay: Delay) -> Bucket { Bucket { low: delay, high: delay } }

test "an empty histogram has no percentiles" {
  expect Histogram.new().percentile(each(0, 50, 100)) is none
}

test "percentiles round up to the next sample" {
  histogram = histogram_of([40, 10, 30, 20])
  expect histogram.percentile(0) == exactly(10)
  expect histogram.percentile(25) == exactly(10)
  expect histogram.percentile(25.000001) == exactly(20)
  expect histogram.percentile(100) == exactly(40)
}

test "99.9% of 1,000 samples is exactly 999 of them" {
  histogram = histogram_of(List<Delay>.filled(999, 5) + [200])
  expect histogram.percentile(99.9) == exactly(5)
  expect histogram.percentile(99.900001) == exactly(200)
}

test "the largest total still has exact percentiles" {
  var histogram = Histogram.new()
  histogram.add_in(1, i128.max_value() / 2)
  histogram.add_in(2, i128.max_value() / 2 + 1)
  expect histogram.percentile(49.999999) == exactly(1)
  expect histogram.percentile(50) == exactly(2)
  expect histogram.percentile(100) == exactly(2)
}

test "only the buckets that have samples are listed, in order" {
  expect histogram_of([257, 3, 256]).buckets()
    == [(exactly(3), 1), (Bucket { low: 256, high: 257 }, 2)]
}

test "a percentile's bucket contains the true percentile" (delays: List<Delay>, percent: Percent) {
  expect model.has_percentile(histogram_of(delays), delays, percent)
}

test "a report gives the top of each percentile's bucket" {
  expect "{Histogram.new()}" == "count=0"
  expect "{histogram_of(List.filled_by(1000, n => Delay(n + 1)))}"
    == "count=1000 p50=501 p99=991 p99.9=999 max=1003"
}

test "a row whose total outgrows an Int is still added and subtracted exactly" {
  most = Count(Int.max_value())
  var part = histogram_of([3, 200])
  part.add_in(5, each(most - 2, most - 1, most + 1))

  var sum = histogram_of([4])
  for _ in 0..2 { sum.add(part) }
  expect sum.count_in(5) == 2 * part.count_in(5) and sum.total == 2 * part.total + 1

  for _ in 0..2 { sum.subtract(part) }
  expect sum.buckets() == [(exactly(4), 1)] and sum.percentile(100) == exactly(4)
}
