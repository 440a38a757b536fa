// The helpers at the top are rollup.tests's too.

import random
import sim
import tasks
import ./buckets { Delay }
import ./latency { Memory, Recorder, Recording }
import ./logs
import ./model
import ./plain_archive { Outcome, PlainAnswer, PlainEntry }
import ./row { Count }
import ./samples { delays_in, gateways, interval_of }

const last_time = 14

fn entry_of(source: Source, start: Time, end: Time, delays: [Delay]) -> Entry {
  Entry(source, start, end, interval_of(delays))
}

fn with_totals(source: Source, start: Time, end: Time, raw: Count, estimated: Count) -> Entry {
  var interval = Interval {}
  interval.raw.add_in(5, raw)
  interval.estimated.add_in(3, estimated)
  Entry(source, start, end, interval)
}

fn log_of(entries: [Entry]) -> List<u8> { entries.flat_map(entry => entry.bytes()) }

// The entries get there by way of a log.
fn archive_of(entries: [Entry]) -> Archive {
  var archive = Archive.new()
  for entry in logs.read(log_of(entries)).entries { archive.add(entry) }
  archive
}

// The test runs for an archive of every order of the entries, with each added once and twice.
fn in_every_order(entries: [Entry]) -> Archive {
  var left = copy entries, order = List<Entry>()
  while not left.is_empty() { order.push(left.remove(each(0..left.size))) }
  archive_of(if each(false, true) { order + order } else { order })
}

fn Answer.has_just(self, delays: [Delay], missing: Str) -> Bool {
  model.counts_exactly(@interval.corrected(), delays)
    and @missing.map(gap => "{gap.source} {gap.start}-{gap.end}").join(", ") == missing
}

fn Answer.counts_later(self, stretches: Str) -> Bool {
  @counted_later.map(later => "{later.source} {later.start}-{later.end}").join(", ") == stretches
}

// There are so few times and delays that entries often touch, clash and replace each other.
fn random_entries(edit rng: random.Rng) -> List<PlainEntry> {
  longest = rng.between(1, 5)
  List.filled_by(rng.below(12), _ => {
    start = rng.below(10)
    PlainEntry {
      source: if rng.below(3) == 0 { "b" } else { "a" },
      start,
      end: start + rng.between(1, longest),
      raw: List.filled_by(rng.below(3), _ => Delay(rng.below(2))).sorted(),
      estimated: List.filled_by(rng.below(2), _ => Delay(rng.below(2))),
    }
  })
}

fn Archive.add_plain(edit self, plain: PlainEntry) {
  interval = Interval {
    raw: interval_of(plain.raw).raw,
    estimated: interval_of(plain.estimated).raw,
  }

  for entry in logs.read(Entry(plain.source, plain.start, plain.end, interval).bytes()).entries {
    @add(entry)
  }
}

fn Archive.outcome(self, start: Time, end: Time, source: Source?) -> Outcome {
  answer = @ask(start, end, source) catch refusal {
    :clash(name, at) = refusal else panic("there are only a few samples")
    return :clash(name, at)
  }

  :answered(PlainAnswer {
    raw: delays_in(answer.interval.raw),
    estimated: delays_in(answer.interval.estimated),
    missing: answer.missing.map(gap => (gap.source, gap.start, gap.end)),
    counted_later: answer.counted_later.map(later => (later.source, later.start, later.end)),
  })
}

test "gateways add up to their true percentiles" {
  archive = in_every_order(gateways())
  all = archive.ask(0, 10)
  expect "{all.interval.raw}" == "count=3000 p50=100 p99=50175 p99.9=50175 max=50175"
  expect all.interval.estimated.total == 200 and all.missing.is_empty()
  expect "{archive.ask(0, 10, "a").interval.raw}" == "count=1000 p50=100 p99=100 p99.9=100 max=100"
}

test "a sum of 2^127 samples is refused, whether they're raw or estimated" {
  half = Count(1) << 126
  estimated = each(Count(0), 1, half)
  archive = in_every_order([
    with_totals("a", 0, 1, half, 0),
    with_totals("b", 0, 1, half - estimated, estimated),
  ])
  expect archive.ask(0, 1, "a").interval.raw.total == half
  expect archive.ask(0, 1, "b").interval.corrected().total == half
  expect archive.ask(0, 1) fails :too_many_samples
}

test "a sum of 2^127 - 1 samples is answered, and a single entry can be too large" {
  most = i128.max_value()
  archive =
    in_every_order([with_totals("a", 0, 1, most - 1, 1), with_totals("a", 1, 2, most, most)])
  expect archive.ask(0, 1).interval.corrected().total == most
  expect archive.ask(1, 2) fails :too_many_samples
}

test "an answer lists what each source doesn't cover" {
  archive = in_every_order([
    entry_of("a", 0, 10, [1]),
    entry_of("a", 10, 20, []),
    entry_of("a", 30, 40, [3]),
    entry_of("b", 5, 25, [2]),
  ])

  expect archive.ask(0, 20).has_just([1], "b 0-5")
  expect archive.ask(20, 40).has_just([2, 3], "a 20-30, b 25-40")
  expect archive.ask(0, 40).has_just([1, 2, 3], "a 20-30, b 0-5, b 25-40")
  expect archive.ask(0, 40, "z").has_just([], "z 0-40")
}

test "sources are in byte order, and an archive with none has none missing" {
  archive =
    in_every_order([entry_of("a", 1, 2, []), entry_of("B", 1, 2, []), entry_of("_", 1, 2, [])])
  expect archive.ask(0, 2).has_just([], "B 0-1, _ 0-1, a 0-1")
  expect Archive.new().ask(0, 2).has_just([], "")
}

test "a source with no readable entry is only listed as missing if it's asked about by name" {
  torn = entry_of("b", 0, 10, [2]).bytes()
  log = logs.read(entry_of("a", 0, 10, [1]).bytes() + torn[..torn.size - 1])
  expect log.skipped == [logs.Skipped { offset: 23, length: 22 }]

  archive = in_every_order(log.entries)
  expect archive.ask(0, 10).has_just([1], "")
  expect archive.ask(0, 10, "b").has_just([], "b 0-10")
}

test "an answer lists what each source counts later" {
  var archive = in_every_order([
    entry_of("a", 0, 10_000, [1]),
    entry_of("a", 10_000, 50_000, [2]),
    entry_of("B", 0, 5000, [3]),
    entry_of("B", 20_000, 40_000, []),
  ])

  early = archive.ask(0, 30_000)
  expect early.has_just([1, 3], "B 5000-20000")
  expect early.counts_later("B 20000-30000, a 10000-30000")

  inside = archive.ask(15_000, 30_000)
  expect inside.has_just([], "B 15000-20000")
  expect inside.counts_later("B 20000-30000, a 15000-30000")

  whole = archive.ask(0, 50_000)
  expect whole.has_just([1, 2, 3], "B 5000-20000, B 40000-50000") and whole.counts_later("")

  archive.add(entry_of("a", 20_000, 60_000, [9]))
  again = archive.ask(0, 30_000)
  expect again.has_just([1, 3], "B 5000-20000") and again.counted_later == early.counted_later
}

type Disk { entries: List<Entry> = [] }

fn Disk.append(edit self, bytes: [u8]) { @entries.append(logs.read(bytes).entries) }

fn Disk.written(self) -> List<Entry> { @entries }

locked port LogFile = Disk { append, written }

fn log_interval(recorder: Recorder, start: Time, end: Time, is_stopped: Bool = false) {
  var collector = recorder.collector()
  held = collector.hold()
  LogFile.append(Entry("a", start, end, held.interval()).bytes())
  if is_stopped { panic("stopped before confirming") }
  held.confirm()
}

test "delays that a stopped logger wrote count once" with Recording = Memory {}, LogFile = Disk {} {
  sim.allow_panics(1)
  recorder = Recorder.new()
  writer = recorder.join(spacing: 10)
  writer.record(50)
  tasks.isolated(() => log_interval(recorder, 0, 10, is_stopped: true)) catch _ {}
  writer.record(7)
  log_interval(recorder, 0, 20)
  writer.record(9)
  log_interval(recorder, 20, 30)
  expect LogFile.written().size == 3

  archive = in_every_order(LogFile.written())
  all = archive.ask(0, 30)
  expect "{all.interval.raw}" == "count=3 p50=9 p99=50 p99.9=50 max=50"
  expect "{all.interval.corrected()}" == "count=7 p50=20 p99=50 p99.9=50 max=50"
  expect all.missing.is_empty() and archive.ask(0, 10).has_just([], "")
}

fn with_clash() -> List<Entry> {
  [
    entry_of("a", 0, 10, [1]),
    entry_of("a", 0, 20, [2]),
    entry_of("a", 20, 30, [3]),
    entry_of("b", 0, 10, [4]),
  ]
}

test "only a question that would count a clashing entry is refused" {
  archive = in_every_order(with_clash())
  expect archive.ask(0, 30) fails :clash("a", 0)
  expect archive.ask(10, 30) fails :clash("a", 0)
  expect archive.ask(20, 30).has_just([3], "b 20-30")
  expect archive.ask(0, 30, "b").has_just([4], "b 10-30")
}

test "an entry that replaces both sides of a clash ends it" {
  archive = in_every_order(with_clash() + [entry_of("a", 0, 20, [1, 2])])
  expect "{archive.ask(0, 30).interval.raw}" == "count=4 p50=2 p99=4 p99.9=4 max=4"
}

test "an entry clashes with one that ends before the span, or after it" {
  archive = in_every_order([entry_of("a", 0, 10, [1]), entry_of("a", 9, 19, [2])])
  expect archive.ask(18, 19) fails :clash("a", 9)
  expect archive.ask(9, 10) fails :clash("a", 0)
  expect archive.ask(10, 18).has_just([], "")
}

test "a clash is reported before a sum that's too large, even in a later source" {
  most = i128.max_value()
  archive = in_every_order([
    with_totals("a", 0, 1, most, most),
    entry_of("b", 1, 3, []),
    entry_of("b", 2, 3, []),
  ])

  expect archive.ask(0, 3) fails :clash("b", 1)
  expect "{Refusal.clash("b", 1)}" == "the entry of b that starts at 1 overlaps another"
}

test "the earliest and latest times can be asked about" {
  latest = Int.max_value()
  archive = in_every_order([entry_of("a", 0, latest, [1]), entry_of("b", latest - 1, latest, [2])])
  expect archive.ask(0, 1).has_just([], "b 0-1") and archive.ask(0, 1).counts_later("a 0-1")
  expect archive.ask(latest - 1, latest).has_just([1, 2], "")
}

test "a question that breaks an entry's rules is a panic in the caller" {
  sim.allow_panics(1)
  (start, end, source) = each((1, 1, "a"), (2, 1, "a"), (-1, 1, "a"), (0, 1, ""))
  expect tasks.isolated(
    () => Archive.new().ask(start, end, source).missing.size
  ) fails tasks.StopReport { .. }
}

test "every answer matches the plain archive's, in whatever order entries arrive" (seed: u32) {
  var rng = random.new(seed), archive = Archive.new()
  entries = random_entries(edit rng)
  var arrivals = entries + entries.filter(entry => entry.end % 2 == 0)
  rng.shuffle(edit arrivals)
  for entry in arrivals { archive.add_plain(entry) }

  sources: List<Source?> = [none, "a", "z"]
  for source in sources {
    for start in 0..last_time {
      for end in start + 1..=last_time {
        expect archive.outcome(start, end, source) == plain_archive.ask(entries, start, end, source)
      }
    }
  }
}

test "two spans that meet add up to the whole, which is refused just if one of them is" (
  seed: u32,
) {
  var rng = random.new(seed), archive = Archive.new()
  for entry in random_entries(edit rng) { archive.add_plain(entry) }

  whole = archive.outcome(0, last_time, none)
  for middle in 1..last_time {
    if archive.outcome(0, middle, none) is :answered(early)
        and archive.outcome(middle, last_time, none) is :answered(late) {
      expect whole is :answered(both)
        and both.raw == (early.raw + late.raw).sorted()
        and both.estimated == (early.estimated + late.estimated).sorted()
    } else {
      expect whole is :clash(_, _)
    }
  }
}

// Whatever the rule for replacing is, this is what it's for.
test "each delay counts once, however often a logger is stopped before it confirms" (
  rounds: List<(List<u8>, Bool)>,
) with Recording = Memory {} {
  recorder = Recorder.new()
  writer = recorder.join(spacing: 100)
  var collector = recorder.collector(), archive = Archive.new(), start = 0, recorded = List<Delay>()
  for round, (delays, is_confirmed) in rounds {
    recorded.append(delays.map(delay => Delay(delay)))
    for delay in delays { writer.record(delay) }

    held = collector.hold()
    archive.add(Entry("a", start, round + 1, held.interval()))
    if is_confirmed {
      held.confirm()
      start = round + 1
    }

    answer = archive.ask(0, round + 1)
    hidden = recorded.flat_map(delay => model.hidden_samples(delay, 100))
    expect model.counts_exactly(answer.interval.raw, recorded) and answer.missing.is_empty()
    expect model.counts_exactly(answer.interval.estimated, hidden)
  }
}
