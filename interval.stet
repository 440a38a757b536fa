// What was collected for one stretch of time.

import ./histogram { Histogram }

pub data Interval {
  // One sample for each delay that was recorded.
  raw: Histogram = Histogram.new(),
}
