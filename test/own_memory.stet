// One unit of work collects both from a recorder that was made outside it, and from one in a memory
// of its own. Most of what this checks is that it builds.

import latency { Count, Recorder }
import tasks

fn check(is_true: Bool, what: Str) {
  if not is_true { panic("expected {what}") }
}

fn with_delays(delays: [latency.Delay]) -> Recorder {
  recorder = Recorder.new()
  recorder.join().record_all(delays)
  recorder
}

fn collected(recorder: Recorder) -> Count {
  var collector = recorder.collector()
  collector.collect().raw.total
}

fn collected_in_own_memory() -> Count {
  with latency.Recording = latency.Memory {} { collected(with_delays([6, 7])) }
}

fn collect_from_both() {
  outer = with_delays([5])
  totals = tasks.isolated(() => (collected(outer), collected_in_own_memory()))
  check(totals == (1, 2) and collected(outer) == 0, "each recorder's delays, once")
}

fn main() {
  with latency.Recording = latency.Memory {} { collect_from_both() }
  Console.print("nothing was lost")
}
