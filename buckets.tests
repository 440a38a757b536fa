fn bucket_around(delay: Delay) -> Bucket { bucket_at(bucket_of(delay)) }

test bucket_around {
  0         => Bucket { low: 0, high: 0 }
  255       => Bucket { low: 255, high: 255 }
  256       => Bucket { low: 256, high: 257 }
  511       => Bucket { low: 510, high: 511 }
  512       => Bucket { low: 512, high: 515 }
  1_000_000 => Bucket { low: 999_424, high: 1_003_519 }
}

test "the buckets cover every delay, with no gap or overlap" {
  expect low_of(0) == 0 and high_of(bucket_count - 1) == Int.max_value()
  for index in 1..bucket_count { expect low_of(index) == high_of(index - 1) + 1 }
}

test "both ends of a bucket are counted in it" {
  for index in 0..bucket_count {
    expect bucket_of(low_of(index)) == index and bucket_of(high_of(index)) == index
  }
}
