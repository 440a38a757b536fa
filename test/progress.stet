// What a script's threads share: how many traders have finished, and all that's been collected.

import latency { Interval }

pub data Collected { sum: Interval = Interval {}, busy_intervals: Int = 0 }

pub type Progress { finished: Int = 0, collected: Collected = Collected {} }

pub locked port Run = Progress { finish, finished_traders, add, all_collected }

pub fn Progress.new() -> Progress { Progress {} }

pub fn Progress.finish(edit self) { @finished += 1 }

pub fn Progress.finished_traders(self) -> Int { @finished }

// Returns how many delays have been collected so far.
pub fn Progress.add(edit self, interval: Interval) -> latency.Count {
  @collected.sum.raw.add(interval.raw)
  @collected.sum.estimated.add(interval.estimated)
  @collected.busy_intervals += Int(interval.raw.total > 0)
  @collected.sum.raw.total
}

pub fn Progress.all_collected(self) -> Collected { @collected }
