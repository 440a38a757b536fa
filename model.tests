// Slow, plain versions of the package's rules, which keep every sample in a list.

import ./buckets { Delay }
import ./histogram { Histogram, Percent }

// The smallest sample that at least `percent` of the samples don't exceed.
pub fn true_percentile(samples: [Delay], percent: Percent) -> Delay? {
  for index, sample in samples.sorted() {
    if (index + 1) * 100_000_000 >= samples.size * percent.units { return sample }
  }

  none
}

pub fn has_percentile(histogram: Histogram, samples: [Delay], percent: Percent) -> Bool {
  reported = histogram.percentile(percent)
  truth = true_percentile(samples, percent) else return reported is none
  reported is some(bucket) and bucket.low <= truth <= bucket.high
}

// The waits of the requests that were due during a delay, as HdrHistogram lists them.
pub fn hidden_samples(delay: Delay, spacing: Int) -> List<Delay> {
  var samples = List<Delay>(), wait = delay - spacing
  while wait >= spacing {
    samples.push(wait)
    wait -= spacing
  }

  samples
}

// Whether each bucket's count is the number of samples that lie in it, and none is left over.
pub fn counts_exactly(histogram: Histogram, samples: [Delay]) -> Bool {
  histogram.total == samples.size
    and histogram.buckets().all(
      ((bucket, count)) => count == samples.count(sample => bucket.low <= sample <= bucket.high)
    )
}
