// How much memory a collection takes.

import sim
import tasks
import ./collecting { next_interval }
import ./latency { Delay, Memory, Recorder, Recording, Writer }

with Recording = Memory {}

test "a collection fits in 40 KB beside another recorder's 16,000 writers" {
  crowded = Recorder.new()
  _idle = List.filled_by(16_000, _ => crowded.join())
  recorder = Recorder.new()
  writer = recorder.join()
  writer.record(5)

  total = tasks.isolated(limits: tasks.Limits { memory: 40_000 }, () => {
    var collector = recorder.collector()
    held = collector.hold()
    raw = held.interval().raw.total
    held.confirm()
    raw
  })

  expect total == 1
}

// The first round is left out, since it makes the recorder's room in the ledger.
fn bytes_to_collect(recorder: Recorder) -> Int {
  rounds = List.filled_by(2, _ => {
    recorder.join().record(5)
    sim.bytes_allocated(() => {
      var collector = recorder.collector()
      _ = collector.hold()
      expect collector.collect().raw.total == 1
    })
  })

  rounds[1]
}

data Crowd { writers: u8, delay: Delay?, is_collected: Bool, has_left: Bool }

test "what a collection allocates doesn't depend on other recorders' writers" (crowds: [Crowd; 3]) {
  recorder = Recorder.new()
  alone = bytes_to_collect(recorder)

  var present = List<Writer>()
  for crowd in crowds {
    other = Recorder.new()
    writers = List.filled_by(crowd.writers, _ => other.join())
    if crowd.delay is some(delay) {
      for writer in writers { writer.record(delay) }
    }

    if crowd.is_collected { _ = next_interval(other) }
    if not crowd.has_left { present.append(writers) }
    expect bytes_to_collect(recorder) == alone
  }
}
