import ./histogram { Percent }
import ./model

fn drained(edit tally: Tally) -> Interval {
  var interval = Interval {}
  tally.drain_into(edit interval)
  interval
}

test "a tally gives up what it recorded, once" (delays: List<Delay>, percent: Percent) {
  var tally = Tally.new()
  for delay in delays { tally.record(delay) }
  interval = drained(edit tally)
  expect interval.raw.total == delays.size
  expect model.has_percentile(interval.raw, delays, percent)
  expect drained(edit tally).raw.total == 0
}

test "the shortest and longest delays are counted" {
  var tally = Tally.new()
  for delay in [0, Int.max_value()] { tally.record(delay) }
  raw = drained(edit tally).raw
  expect raw.percentile(0)?.low == 0 and raw.percentile(100)?.high == Int.max_value()
}
