// Ways to record and collect that the recorder's tests share.

import ./buckets { Delay }
import ./interval { Interval }
import ./latency { Recorder }
import ./samples { delays_in }

pub fn next_interval(recorder: Recorder) -> Interval {
  var collector = recorder.collector()
  collector.collect()
}

// Each of the threads joins twice, and records three delays that no other stay has.
pub fn trade(recorder: Recorder, thread: Int) {
  for stay in 0..2 {
    writer = recorder.join()
    first = thread * 6 + stay * 3
    writer.record(first)
    writer.record_all([first + 1, first + 2])
  }
}

pub fn collect_thrice(recorder: Recorder) -> List<Delay> {
  var collector = recorder.collector(), seen = List<Delay>()
  for _ in 0..3 { seen.append(delays_in(collector.collect().raw)) }
  seen
}
