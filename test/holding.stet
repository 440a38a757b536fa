// Has three real threads record a million delays each, while two others hold intervals. They
// confirm some and give the rest back, and every delay and estimate has to be final exactly once.

import cores
import latency { Recorder }
import tasks
import ./progress { Progress, Run }

const traders = 3
const holders = 2
const orders = 1_000_000
const spacing = 1000
const stall_every = 1000

// Each stall hides two requests.
fn trade(recorder: Recorder) {
  writer = recorder.join(spacing)
  for order in 1..=orders {
    writer.record(if order % stall_every == 0 { 3 * spacing } else { 7 })
  }

  Run.finish()
}

fn hold_until_over(recorder: Recorder) {
  var collector = recorder.collector(), round = 0
  while Run.finished_traders() < traders {
    held = collector.hold()
    round += 1
    if round % 3 == 0 {
      _ = Run.add(held.interval())
      held.confirm()
    }
  }
}

fn main() {
  with latency.Recording = latency.Memory {}, Run = Progress.new() {
    recorder = Recorder.new()
    cores.each(traders + holders, thread => {
      if thread < traders {
        trade(recorder)
      } else if thread == traders {
        hold_until_over(recorder)
      } else {
        // A unit of work has a heap of its own, as a server's request does.
        tasks.isolated(() => hold_until_over(recorder))
      }
    })

    var collector = recorder.collector()
    _ = Run.add(collector.collect())
    sum = Run.all_collected().sum
    stalls = traders * orders / stall_every
    if sum.raw.buckets().map(((_, count)) => Int(count)) != [traders * orders - stalls, stalls] {
      panic("the raw counts are wrong")
    }

    if sum.estimated.total != 2 * stalls { panic("the estimated total is wrong") }
    Console.print("{sum.raw}")
  }
}
