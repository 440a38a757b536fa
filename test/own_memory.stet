// One unit of work collects both from a recorder that was made outside it, and from one in a memory
// of its own. Most of what this checks is that it builds.

import latency { Count, Recorder }
import tasks

fn check(is_true: Bool, what: Str) {
  if not is_true { panic("expected {what}") }
}

fn with_delays(delays: [latency.Delay]) -> Recorder {
  recorder = Recorder.new()
  recorder.join().record_all(delays)
  recorder
}

fn collected(recorder: Recorder) -> Count {
  var collector = recorder.collector()
  collector.collect().raw.total
}

fn collected_in_own_memory() -> Count {
  with latency.Recording = latency.Memory {} { collected(with_delays([6, 7])) }
}

fn held(recorder: Recorder) -> Count {
  var collector = recorder.collector()
  interval = collector.hold()
  total = interval.interval().raw.total
  interval.confirm()
  total
}

fn held_in_own_memory() -> Count {
  with latency.Recording = latency.Memory {} { held(with_delays([6, 7])) }
}

// Stet refuses a unit that holds in both memories, so that takes two, as README.md says.
const way_count = 6

fn totals_by(way: Int, outer: Recorder) -> (Count, Count) {
  match way {
    0 => tasks.isolated(() => (collected(outer), collected_in_own_memory()))
    1 => tasks.isolated(() => (collected(outer), held_in_own_memory()))
    2 => tasks.isolated(() => (held(outer), collected_in_own_memory()))
    3 => tasks.isolated(() => (collected(outer), tasks.isolated(() => collected_in_own_memory())))
    4 => tasks.isolated(() => {
      inner = collected_in_own_memory()
      (collected(outer), inner)
    })
    else => (tasks.isolated(() => held(outer)), tasks.isolated(() => held_in_own_memory()))
  }
}

// The outer recorder comes last, so that no stop can come after its interval is final.
fn stop_at_each_memory_limit() {
  var stops = 0
  for kilobytes in 1..=800 {
    outer = with_delays([5, 1 << 40])
    total = tasks.isolated(limits: tasks.Limits { memory: kilobytes << 10 }, () => {
      check(collected_in_own_memory() == 2, "the inner recorder's delays")
      collected(outer)
    }) catch tasks.StopReport(_) {
      stops += 1
      0
    }

    check(total + collected(outer) == 2, "the outer recorder's delays, once")
  }

  check(0 < stops < 800, "some units to be stopped, and some not")
}

fn collect_from_both(way: Int) {
  outer = with_delays([5])
  check(totals_by(way, outer) == (1, 2) and collected(outer) == 0, "each recorder's delays, once")
}

fn main() {
  with latency.Recording = latency.Memory {} {
    for way in 0..way_count { collect_from_both(way) }
    stop_at_each_memory_limit()
  }

  Console.print("nothing was lost")
}
