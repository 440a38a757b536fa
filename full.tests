import ./histogram { Percent }
import ./model

fn drained(edit tally: Full) -> Interval {
  var interval = Interval {}
  tally.add_to(edit interval)
  tally.clear()
  interval
}

test "a tally gives up what it recorded, once" (delays: List<Delay>, percent: Percent) {
  var tally = Full.new()
  tally.record_all(delays, none)
  interval = drained(edit tally)
  expect interval.raw.total == delays.size
  expect model.has_percentile(interval.raw, delays, percent)
  expect drained(edit tally).raw.total == 0
}

test "the shortest and longest delays are counted" {
  var tally = Full.new()
  for delay in [0, Int.max_value()] { tally.record_all([delay], none) }
  raw = drained(edit tally).raw
  expect raw.percentile(0)?.low == 0 and raw.percentile(100)?.high == Int.max_value()
}

fn after_one(delay: Delay, spacing: Spacing) -> Interval {
  var tally = Full.new()
  tally.record_all([delay], spacing)
  drained(edit tally)
}

test "a stall adds the requests that were due during it, and only to the corrected view" {
  interval = after_one(45, 10)
  expect model.counts_exactly(interval.raw, [45])
  expect model.counts_exactly(interval.estimated, [35, 25, 15])
  expect model.counts_exactly(interval.corrected(), [45, 35, 25, 15])
}

test "estimates begin at twice the spacing" {
  expect after_one(each(0, 9, 10, 11, 19), 10).estimated.total == 0
  expect model.counts_exactly(after_one(20, 10).estimated, [10])
}

// The model lists every hidden request, so a stall here lasts at most 255 spacings. A later test
// has the longest.
test "estimates match the plain list" (spacing: Spacing, whole: u8, extra: Delay) {
  delay = Int(min(i128(spacing) * whole + extra % spacing, Int.max_value()))
  interval = after_one(delay, spacing)
  expect model.counts_exactly(interval.raw, [delay])
  expect model.counts_exactly(interval.estimated, model.hidden_samples(delay, spacing))
}

test "estimates match the plain list where buckets are wider than the spacing" {
  delay = each(4095, 4096, 5001)
  spacing = each(1, 3, 16)
  expect model.counts_exactly(
    after_one(delay, spacing).estimated,
    model.hidden_samples(delay, spacing),
  )
}

test "estimates match the plain list where buckets become wider than the spacing" {
  spacing = each(1, 2, 3, 4, 5)
  delay = 128 * spacing + each(-1..12)
  expect model.counts_exactly(
    after_one(delay, spacing).estimated,
    model.hidden_samples(delay, spacing),
  )
}

test "the longest stalls at the shortest spacing are counted exactly" {
  var tally = Full.new()
  for _ in 0..3 { tally.record_all([Int.max_value()], 1) }
  interval = drained(edit tally)
  expect interval.raw.total == 3
  expect interval.corrected().total == 3 * i128(Int.max_value())
  expect interval.corrected().percentile(50)?.low == 1 << 62
  expect drained(edit tally).estimated.total == 0
}
