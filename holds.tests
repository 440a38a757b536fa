// Intervals that are held, and then confirmed or given back.

import random
import sim
import tasks
import ./collecting { next_interval }
import ./latency { HeldInterval, Interval, Memory, Recorder, Recording, Window }
import ./plain
import ./samples { any_delay, delays_in }
import ./twins { Twins }

with Recording = Memory {}

test "a held interval is read like any other, and is final once it's confirmed" {
  recorder = Recorder.new()
  writer = recorder.join()
  for delay in [10, 20, 30] { writer.record(delay) }

  var collector = recorder.collector(), window = Window.new(1)
  held = collector.hold()
  expect "{held.interval().raw}" == "count=3 p50=20 p99=30 p99.9=30 max=30"
  window.push(held.interval())
  held.confirm()
  expect delays_in(window.sum.raw) == [10, 20, 30]
  expect collector.collect().corrected().total == 0
}

test "an interval that's dropped is in the next collection, with what was recorded since" {
  recorder = Recorder.new()
  writer = recorder.join()
  for delay in [10, 20, 30] { writer.record(delay) }

  var collector = recorder.collector()
  held = collector.hold()
  writer.record(40)
  _ = take writer
  _ = take held
  expect "{next_interval(recorder).raw}" == "count=4 p50=20 p99=40 p99.9=40 max=40"
  expect next_interval(recorder).corrected().total == 0
}

test "an interval is given back, with its estimates, if its holder panics" {
  sim.allow_panics(1)
  recorder = Recorder.new()
  recorder.join(spacing: 10).record(50)
  tasks.isolated(() => {
    var collector = recorder.collector()
    held = collector.hold()
    expect held.interval().corrected().total == 5
    panic("the report's own bug")
  }) catch tasks.StopReport(_) {}

  interval = next_interval(recorder)
  expect delays_in(interval.raw) == [50]
  expect delays_in(interval.estimated) == [10, 20, 30, 40]
}

test "several intervals can be held at once, and be settled in any order" {
  recorder = Recorder.new()
  writer = recorder.join()
  var collector = recorder.collector()
  writer.record(1)
  first = collector.hold()
  writer.record(2)
  second = collector.hold()
  expect delays_in(first.interval().raw) == [1] and delays_in(second.interval().raw) == [2]
  expect collector.collect().raw.total == 0

  if each(true, false) {
    _ = take first
    second.confirm()
  } else {
    second.confirm()
    _ = take first
  }

  expect delays_in(collector.collect().raw) == [1]
}

test "a hold takes what has been given back, and leaves what's still held" {
  recorder = Recorder.new()
  writer = recorder.join()
  var collector = recorder.collector()
  writer.record(1)
  first = collector.hold()
  writer.record(2)
  second = collector.hold()
  writer.record(3)

  drop(first)
  third = collector.hold()
  drop(second)
  expect "{third.interval().raw}" == "count=2 p50=1 p99=3 p99.9=3 max=3"
  third.confirm()

  expect delays_in(collector.collect().raw) == [2]
  expect collector.collect().corrected().total == 0
}

test "a window counts an interval that's given back again, in the next one that's pushed" {
  recorder = Recorder.new()
  writer = recorder.join(spacing: 10)
  var collector = recorder.collector(), window = Window.new(2)
  writer.record(30)
  held = collector.hold()
  window.push(held.interval())
  drop(held)

  writer.record(5)
  window.push(collector.collect())
  expect "{window.sum.raw}" == "count=3 p50=30 p99=30 p99.9=30 max=30"
  expect "{window.sum.corrected()}" == "count=7 p50=20 p99=30 p99.9=30 max=30"

  window.push(Interval {})
  expect "{window.sum.raw}" == "count=2 p50=5 p99=30 p99.9=30 max=30"
  expect "{window.sum.corrected()}" == "count=4 p50=10 p99=30 p99.9=30 max=30"
}

test "the longest stalls are held and given back exactly" {
  var twins = Twins.new()
  writer = twins.recorder.join(spacing: 1)
  for _ in 0..3 {
    twins.record(writer, Int.max_value())
    expect twins.pending.agrees_with(twins.collector.hold().interval())
  }

  twins.compare()
}

type Turn = record | hold | confirm(u8) | give_back(u8) | collect

test "any holds, settled in any order, have the plain model's reports" (
  turns: [Turn; 16],
  seed: u32,
) {
  var twins = Twins.new(), rng = random.new(seed), holds = List<(HeldInterval, plain.Views)>()
  writer = twins.recorder.join(max(any_delay(edit rng), 1))
  for turn in turns {
    match turn {
      :record => twins.record(writer, any_delay(edit rng))
      :hold => holds.push((twins.collector.hold(), replace(edit twins.pending, plain.Views {})))
      :confirm(which) | :give_back(which) => if not holds.is_empty() {
        (held, views) = holds.remove(which % holds.size)
        expect views.agrees_with(held.interval())
        if turn is :confirm(_) {
          held.confirm()
        } else {
          twins.pending = plain.sum_of([twins.pending, views])
        }
      }
      :collect => twins.compare()
    }
  }

  twins.compare()
}
