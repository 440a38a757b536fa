// Has three real threads record a million delays each, while two others hold intervals. They
// confirm some and give the rest back, and every delay and estimate has to be final exactly once.

import cores
import latency { Interval, Recorder }
import tasks

const traders = 3
const holders = 2
const orders = 1_000_000
const spacing = 1000
const stall_every = 1000

type Progress { finished: Int = 0, sum: Interval = Interval {} }

fn Progress.finish(edit self) { @finished += 1 }

fn Progress.is_over(self) -> Bool { @finished == traders }

fn Progress.add(edit self, interval: Interval) {
  @sum.raw.add(interval.raw)
  @sum.estimated.add(interval.estimated)
}

fn Progress.sum_of_run(self) -> Interval { @sum }

locked port Run = Progress { finish, is_over, add, sum_of_run }

// Each stall hides two requests.
fn trade(recorder: Recorder) {
  writer = recorder.join(spacing)
  for order in 1..=orders {
    writer.record(if order % stall_every == 0 { 3 * spacing } else { 7 })
  }

  Run.finish()
}

fn hold_until_over(recorder: Recorder) {
  var collector = recorder.collector(), round = 0
  while not Run.is_over() {
    held = collector.hold()
    round += 1
    if round % 3 == 0 {
      Run.add(held.interval())
      held.confirm()
    }
  }
}

fn main() {
  with latency.Recording = latency.Memory {}, Run = Progress {} {
    recorder = Recorder.new()
    cores.each(traders + holders, thread => {
      if thread < traders {
        trade(recorder)
      } else if thread == traders {
        hold_until_over(recorder)
      } else {
        // A unit of work has a heap of its own, as a server's request does.
        tasks.isolated(() => hold_until_over(recorder))
      }
    })

    var collector = recorder.collector()
    Run.add(collector.collect())
    sum = Run.sum_of_run()
    stalls = traders * orders / stall_every
    if sum.raw.buckets().map(((_, count)) => Int(count)) != [traders * orders - stalls, stalls] {
      panic("the raw counts are wrong")
    }

    if sum.estimated.total != 2 * stalls { panic("the estimated total is wrong") }
    Console.print("{sum.raw}")
  }
}
