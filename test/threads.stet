// Records 24 million delays on real threads that keep joining and leaving, while two collectors
// swap as fast as they can, and checks every bucket against a count that was made on one thread.

import cores
import latency { Delay, Recorder }
import ./progress { Collected, Progress, Run }

const traders = 6
const collectors = 2
const stays = 400
const orders_per_stay = 10_000
const spacing = 1 << 20

// Each stay begins with a stall that hides three requests. Its other delays hide none.
fn delay_of(trader: Int, stay: Int, order: Int) -> Delay {
  if order == 0 { 4 * spacing + stay } else { (order * 7919 + stay * 31 + trader) % spacing }
}

fn trade(recorder: Recorder, trader: Int) {
  for stay in 0..stays {
    writer = recorder.join(spacing)
    for order in 0..orders_per_stay { writer.record(delay_of(trader, stay, order)) }
  }

  Run.finish()
}

fn collect_until_over(recorder: Recorder) {
  var collector = recorder.collector()
  loop {
    is_last = Run.finished_traders() == traders
    _ = Run.add(collector.collect())
    if is_last { return }
  }
}

// How many times each delay is recorded.
fn true_counts() -> List<Int> {
  var counts = List<Int>.filled(5 * spacing, 0)
  for trader in 0..traders {
    for stay in 0..stays {
      for order in 0..orders_per_stay { counts[delay_of(trader, stay, order)] += 1 }
    }
  }

  counts
}

fn check_counts(collected: Collected) {
  if collected.sum.raw.total != traders * stays * orders_per_stay {
    panic("the raw total is wrong")
  }

  if collected.sum.estimated.total != traders * stays * 3 { panic("the estimated total is wrong") }

  counts = true_counts()
  for (bucket, count) in collected.sum.raw.buckets() {
    if count != counts[bucket.low..bucket.high + 1].sum() { panic("bucket {bucket.low} is wrong") }
  }

  Console.print("{collected.sum.raw} in {collected.busy_intervals} intervals")
}

fn main() {
  with latency.Recording = latency.Memory {}, Run = Progress.new() {
    recorder = Recorder.new()
    cores.each(traders + collectors, thread => {
      if thread < traders { trade(recorder, thread) } else { collect_until_over(recorder) }
    })

    check_counts(Run.all_collected())
  }
}
