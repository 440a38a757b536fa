// An exchange whose trading threads come and go while another thread reports on their delays. The
// delays are simulated, in nanoseconds, and one order is held up for 50 ms.

import cores
import latency { Interval, Recorder, Window }
import random
import tasks

const spacing = 10_000
const orders_per_burst = 10_000

// A thread trades one burst of orders in each 10 ms from `start` to `end`.
data Shift { start: Int, end: Int, stalls_at: Int? = none }

const shifts: List<Shift> = [
  Shift { start: 0, end: 100 },
  Shift { start: 0, end: 50, stalls_at: 30 },
  Shift { start: 40, end: 90 },
]

fn trade(recorder: Recorder, shift: Shift) {
  _ = tasks.sleep(10ms * shift.start)
  writer = recorder.join(spacing)
  var rng = random.new(u64(shift.end))
  for burst in shift.start..shift.end {
    for _ in 0..orders_per_burst { writer.record(2000 + rng.below(60) * rng.below(100)) }
    if shift.stalls_at == burst { writer.record(50_000_000) }
    _ = tasks.sleep(10ms)
  }
}

fn print_interval(title: Str, interval: Interval) {
  Console.print(title)
  Console.print("  raw:                 {interval.raw}")
  Console.print("  corrected:           {interval.corrected()}")
}

fn report(recorder: Recorder) {
  var collector = recorder.collector(), window = Window.new(2)
  for number in 1..=3 {
    _ = tasks.sleep(250ms)
    interval = collector.collect()
    print_interval("interval {number}", interval)
    window.push(interval)
    Console.print("  last two, corrected: {window.sum.corrected()}")
  }
}

fn main() {
  with latency.Recording = latency.Memory {} {
    recorder = Recorder.new()
    cores.each(shifts.size + 1, thread => {
      if shifts.get(thread) is some(shift) { trade(recorder, shift) } else { report(recorder) }
    })

    // Every thread has exited, and what they recorded since the last report is still there.
    var collector = recorder.collector()
    print_interval("after the close", collector.collect())
  }
}
