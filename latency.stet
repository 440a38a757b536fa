// Measures delays on many threads, and reports their percentiles without pausing those threads.

pub module

import ./buckets

must only panic explicitly

pub type Delay = buckets.Delay
pub type Bucket = buckets.Bucket
