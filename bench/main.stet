// Times recording and collecting. It needs four cores.

import cores
import latency { Delay, Recorder, Writer }
import tasks

const orders = 100_000_000
const batch_size = 100

fn delay_of(order: Int) -> Delay { 2000 + order * 7919 % 65_536 }

fn record_singly(writer: Writer) {
  for order in 0..orders { writer.record(delay_of(order)) }
}

fn record_in_batches(writer: Writer) {
  var batch = [Delay(0); batch_size]
  for first in 0..orders by batch_size {
    for at, edit delay in batch { delay = delay_of(first + at) }
    writer.record_all(batch)
  }
}

// Runs three writers, beside a collector that waits for `pause` between its intervals.
fn time(title: Str, pause: Duration, record: concurrent fn(Writer)) {
  Console.print(title)
  recorder = Recorder.new()
  cores.each(4, thread => {
    if thread == 0 { return time_collector(recorder, pause) }
    writer = recorder.join(spacing: 100_000)
    start = Clock.monotonic()
    record(writer)
    nanoseconds = (Clock.monotonic() - start).float_seconds() * 1e9 / F64(orders)
    Console.print("  {nanoseconds.to_fixed(1)} ns for each delay")
  })
}

fn time_collector(recorder: Recorder, pause: Duration) {
  var collector = recorder.collector(), seen = i128(0), intervals = 0, busy = 0s
  while seen < 3 * orders {
    if pause > 0s and tasks.sleep(pause) is not :woke { return }
    start = Clock.monotonic()
    seen += collector.collect().raw.total
    busy += Clock.monotonic() - start
    intervals += 1
  }

  Console.print("  {busy / intervals} for each of {intervals} collections")
}

fn main() {
  with latency.Recording = latency.Memory {} {
    time("one at a time, collected every 100 ms", 100ms, record_singly)
    time("one at a time, collected without a break", 0s, record_singly)
    time("in batches of {batch_size}, collected every 100 ms", 100ms, record_in_batches)
  }
}
