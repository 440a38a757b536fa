fn with_counts(counts: [(BucketIndex, Count)]) -> Histogram {
  var histogram = Histogram.new()
  for (index, count) in counts {
    if count <= i128.max_value() - histogram.total { histogram.add_in(index, count) }
  }

  histogram
}

fn is_readable(numbers: [Count]) -> Bool {
  var bytes = List<u8>()
  for number in numbers { put_number(edit bytes, number) }
  var input = cursor.new(bytes)
  _ = read_interval(edit input) catch _ { return false }
  true
}

test "any counts read back, with raw counts and estimates apart" (
  raw: List<(BucketIndex, Count)>,
  estimated: List<(BucketIndex, Count)>,
) {
  interval = Interval { raw: with_counts(raw), estimated: with_counts(estimated) }
  back = save(interval).interval()
  expect back.raw.buckets() == interval.raw.buckets()
  expect back.estimated.buckets() == interval.estimated.buckets()
}

test "counts read back when both views have the most samples that they can" {
  full = with_counts([(each(0, bucket_count - 1), i128.max_value())])
  back = save(Interval { raw: full, estimated: full }).interval()
  expect back.raw.buckets() == full.buckets() and back.estimated.buckets() == full.buckets()
}

test "counts that go past the last bucket, or add up to 2^127, are refused" {
  most = i128.max_value()
  expect is_readable([most - 1, 1, 0, bucket_count - 2, 0, bucket_count])
  expect not is_readable([most, 1, 0, bucket_count - 2, 0, bucket_count])
  expect not is_readable([0, each(Count(0), bucket_count + 1, most), 0, bucket_count])
  expect not is_readable([0, bucket_count])
}

test "counts include others just if no bucket of either view has fewer" (
  mine: [Bool; 8],
  theirs: [Bool; 8],
) {
  var one = Interval {}, other = Interval {}
  for at, index in [0, 1, 300, bucket_count - 1] {
    one.raw.add_in(index, Int(mine[at]))
    one.estimated.add_in(index, Int(mine[4 + at]))
    other.raw.add_in(index, Int(theirs[at]))
    other.estimated.add_in(index, Int(theirs[4 + at]))
  }

  lacks = List.filled_by(8, at => theirs[at] and not mine[at])
  expect save(one).includes(save(other)) == not lacks.has(true)

  var both = copy one
  both.raw.add(other.raw)
  both.estimated.add(other.estimated)
  expect save(both).includes(save(other))
  expect save(other).includes(save(both)) == not mine.has(true)
}
