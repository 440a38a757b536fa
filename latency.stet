// Measures delays on many threads, and reports their percentiles without pausing those threads.

pub module

import ./buckets
import ./histogram
import ./interval
import ./tally

must only panic explicitly

pub type Delay = buckets.Delay
pub type Bucket = buckets.Bucket
pub type Count = histogram.Count
pub type Percent = histogram.Percent
pub type Histogram = histogram.Histogram
pub type Interval = interval.Interval
