// Has real threads record stalls that are too long for their compact tallies, while a collector
// starts at a different moment each time, and checks every bucket.

import cores
import latency { Delay, Histogram, Interval, Recorder }
import tasks
import ./progress { Progress, Run }

const runs = 40
const traders = 4
const orders = 200_000
const usual_delay = 7
const spacing = 1 << 32
const stall = 3 * spacing  // This hides two requests.
const stall_every = 100

fn trade(recorder: Recorder) {
  writer = recorder.join(spacing)
  for order in 1..=orders {
    writer.record(if order % stall_every == 0 { stall } else { usual_delay })
  }
}

fn stalls_in(histogram: Histogram) -> i128 {
  histogram.buckets().sum(((bucket, count)) => if bucket.low == stall { count } else { 0 })
}

fn collect_all(recorder: Recorder, wait: Duration) {
  _ = tasks.sleep(wait)
  var collector = recorder.collector()
  deadline = Clock.monotonic() + 30s
  loop {
    interval = collector.collect()
    if interval.estimated.total != 2 * stalls_in(interval.raw) {
      panic("a stall and its estimates are in different intervals")
    }

    if Run.add(interval) >= traders * orders { return }
    if Clock.monotonic() > deadline { panic("some delays were never collected") }
  }
}

fn lows_and_counts(histogram: Histogram) -> List<(Delay, i128)> {
  histogram.buckets().map(((bucket, count)) => (bucket.low, i128(count)))
}

fn check_counts(sum: Interval) {
  stalls = i128(traders * orders / stall_every)
  if lows_and_counts(sum.raw) != [(usual_delay, traders * orders - stalls), (stall, stalls)] {
    panic("the raw counts are wrong")
  }

  if lows_and_counts(sum.estimated) != [(spacing, stalls), (2 * spacing, stalls)] {
    panic("the estimates are wrong")
  }
}

fn main() {
  for run in 0..runs {
    with latency.Recording = latency.Memory {}, Run = Progress.new() {
      recorder = Recorder.new()
      cores.each(traders + 1, thread => {
        if thread < traders { trade(recorder) } else { collect_all(recorder, 150us * run) }
      })

      var collector = recorder.collector()
      _ = Run.add(collector.collect())
      check_counts(Run.all_collected().sum)
    }
  }

  Console.print("{runs} runs were exact")
}
