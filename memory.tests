// How much memory a collection takes, and what it leaves if a limit on memory stops it.

import random
import sim
import tasks
import ./collecting { next_interval }
import ./latency { Count, Delay, Memory, Recorder, Recording, Writer }
import ./plain
import ./samples { any_delay }
import ./twins { Twins }

with Recording = Memory {}

// Returns the interval's raw total, or none if the call was stopped.
fn collect_within(recorder: Recorder, memory: Int) -> Count? {
  tasks.isolated(limits: tasks.Limits { memory }, () => {
    var collector = recorder.collector()
    collector.collect().raw.total
  }) catch tasks.StopReport(_) {
    none
  }
}

// This either takes all that is pending, or is stopped and leaves it all for the next collection.
fn Twins.collect_within(edit self, memory: Int) {
  total = collect_within(@recorder, memory) else return
  expect total == @pending.raw.total()
  @pending = plain.Views {}
}

// The first round is left out, since it makes the recorder's room in the ledger.
fn bytes_to_collect(recorder: Recorder) -> Int {
  rounds = List.filled_by(2, _ => {
    recorder.join().record(5)
    sim.bytes_allocated(() => {
      var collector = recorder.collector()
      _ = collector.hold()
      expect collector.collect().raw.total == 1
    })
  })

  rounds[1]
}

test "a collection that's stopped by a memory limit takes nothing" {
  sim.allow_panics(400)
  var stops = 0
  for kilobytes in 1..=400 {
    recorder = Recorder.new()
    for writer in List.filled_by(4, _ => recorder.join(spacing: 1000)) {
      for order in 1..=100 { writer.record(order * 1000) }
    }

    total = collect_within(recorder, kilobytes << 10)
    var collector = recorder.collector()
    later = collector.collect()
    if total is none {
      stops += 1
      expect "{later.raw}" == "count=400 p50=50175 p99=99327 p99.9=100351 max=100351"
      expect later.estimated.total == 19_800
    } else {
      expect total == 400 and later.corrected().total == 0
    }
  }

  expect 0 < stops < 400
}

test "however often collections are stopped, the next one has all that they left" (
  kilobytes: [u8; 4],
  seed: u32,
) {
  sim.allow_panics(kilobytes.size)
  var twins = Twins.new(), rng = random.new(seed)
  writers = List.filled_by(3, _ => twins.recorder.join(max(any_delay(edit rng), 1)))
  for limit in kilobytes {
    for writer in writers {
      twins.record_all(writer, List.filled_by(rng.below(3), _ => any_delay(edit rng)))
    }

    twins.collect_within((Int(limit) + 1) << 11)
  }

  twins.compare()
}

test "a collection fits in 40 KB beside another recorder's 16,000 writers" {
  crowded = Recorder.new()
  _idle = List.filled_by(16_000, _ => crowded.join())
  recorder = Recorder.new()
  writer = recorder.join()
  writer.record(5)

  total = tasks.isolated(limits: tasks.Limits { memory: 40_000 }, () => {
    var collector = recorder.collector()
    held = collector.hold()
    raw = held.interval().raw.total
    held.confirm()
    raw
  })

  expect total == 1
}

data Crowd { writers: u8, delay: Delay?, is_collected: Bool, has_left: Bool }

test "what a collection allocates doesn't depend on other recorders' writers" (crowds: [Crowd; 3]) {
  recorder = Recorder.new()
  alone = bytes_to_collect(recorder)

  var present = List<Writer>()
  for crowd in crowds {
    other = Recorder.new()
    writers = List.filled_by(crowd.writers, _ => other.join())
    if crowd.delay is some(delay) {
      for writer in writers { writer.record(delay) }
    }

    if crowd.is_collected { _ = next_interval(other) }
    if not crowd.has_left { present.append(writers) }
    expect bytes_to_collect(recorder) == alone
  }
}
