// One unit of work collects both from a recorder that was made outside it, and from one in a memory
// of its own. Most of what this checks is that it builds.

import latency { Count, Recorder }
import tasks
import ./checks { check }

fn with_delays(delays: [latency.Delay]) -> Recorder {
  recorder = Recorder.new()
  recorder.join().record_all(delays)
  recorder
}

fn collected(recorder: Recorder) -> Count {
  var collector = recorder.collector()
  collector.collect().raw.total
}

fn collected_in_own_memory() -> Count {
  with latency.Recording = latency.Memory {} { collected(with_delays([6, 7])) }
}

fn held(recorder: Recorder) -> Count {
  var collector = recorder.collector()
  interval = collector.hold()
  total = interval.interval().raw.total
  interval.confirm()
  total
}

fn held_in_own_memory() -> Count {
  with latency.Recording = latency.Memory {} { held(with_delays([6, 7])) }
}

// What's done with the outer recorder, and then with the inner one, unless the name says otherwise.
type Way =
  | collect_and_collect
  | collect_and_hold
  | hold_and_collect
  | collect_inner_in_nested_unit
  | collect_inner_first
  | hold_in_two_units

fn totals_by(way: Way, outer: Recorder) -> (Count, Count) {
  match way {
    :collect_and_collect => tasks.isolated(() => (collected(outer), collected_in_own_memory()))
    :collect_and_hold => tasks.isolated(() => (collected(outer), held_in_own_memory()))
    :hold_and_collect => tasks.isolated(() => (held(outer), collected_in_own_memory()))
    :collect_inner_in_nested_unit => tasks.isolated(() => {
      (collected(outer), tasks.isolated(() => collected_in_own_memory()))
    })
    :collect_inner_first => tasks.isolated(() => {
      inner = collected_in_own_memory()
      (collected(outer), inner)
    })

    // Stet refuses a unit that holds in both memories.
    :hold_in_two_units => {
      (tasks.isolated(() => held(outer)), tasks.isolated(() => held_in_own_memory()))
    }
  }
}

// The outer recorder comes last, so that no stop can come after its interval is final.
fn stop_at_each_memory_limit() {
  var stops = 0
  for kilobytes in 1..=800 {
    outer = with_delays([5, 1 << 40])
    total = tasks.isolated(limits: tasks.Limits { memory: kilobytes << 10 }, () => {
      check(collected_in_own_memory() == 2, "the inner recorder's delays")
      collected(outer)
    }) catch tasks.StopReport(_) {
      stops += 1
      0
    }

    check(total + collected(outer) == 2, "the outer recorder's delays, once")
  }

  check(0 < stops < 800, "some units to be stopped, and some not")
}

fn collect_from_both(way: Way) {
  outer = with_delays([5])
  check(totals_by(way, outer) == (1, 2) and collected(outer) == 0, "each delay once: {way}")
}

fn main() {
  with latency.Recording = latency.Memory {} {
    for way in Way.all { collect_from_both(way) }
    stop_at_each_memory_limit()
  }

  Console.print("nothing was lost")
}
