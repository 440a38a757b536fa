// Compares a recorder's intervals and windows with the plain model's.

import random
import ./latency { Delay, Memory, Recording, Spacing }
import ./samples { any_delay }
import ./twins { Twins }

with Recording = Memory {}

// The trading day's delays, but with long stalls far more often.
fn trading_delay(edit rng: random.Rng) -> Delay {
  sort = rng.below(2000)
  rng.between(2000, if sort >= 20 { 8000 } else if sort > 0 { 200_000 } else { 50_000_000 })
}

test "a trading day has the plain model's reports" {
  var twins = Twins.new(), rng = random.new(1)
  quiet = List.filled_by(5, _ => twins.recorder.join(spacing: 10_000))
  for _ in 0..5 {
    busy = twins.recorder.join(spacing: 10_000)
    for _ in 0..5000 { twins.record(busy, trading_delay(edit rng)) }
    for writer in quiet {
      twins.record_all(writer, List.filled_by(100, _ => trading_delay(edit rng)))
    }

    twins.compare()
  }
}

type Step = record(Bool) | batch(Bool, u8) | rejoin(Bool) | collect

test "any steps have the plain model's reports" (steps: [Step; 12], seed: u32) {
  var twins = Twins.new(), rng = random.new(seed)
  var writers = List.filled_by(2, _ => twins.recorder.join(max(any_delay(edit rng), 1)))
  for step in steps {
    match step {
      :record(which) => twins.record(writers[Int(which)], any_delay(edit rng))
      :batch(which, size) => {
        twins.record_all(writers[Int(which)], List.filled_by(size % 8, _ => any_delay(edit rng)))
      }
      :rejoin(which) => writers[Int(which)] = twins.recorder.join(Spacing.of(any_delay(edit rng)))
      :collect => twins.compare()
    }
  }

  twins.compare()
}
