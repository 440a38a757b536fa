import random
import sim
import tasks
import ./buckets { Delay }
import ./plain_archive { PlainEntry }
import ./row { Count }
import ./samples { delays_in, interval_of }

// Delays below 256 have a bucket each, so this lists just those that were recorded.
fn described(entries: [Entry]) -> Text {
  entries
    .map(entry => "{entry.source} {entry.start}-{entry.end} {delays_in(entry.interval().raw)}")
    .join(", ")
}

// Most entries start where the last one ended, as a logger's do. The rest leave gaps, clash or
// replace another.
fn random_logs(edit rng: random.Rng) -> List<PlainEntry> {
  var entries = random_entries(edit rng).filter(_ => rng.below(6) == 0)
  for source in ["a", "b"] {
    var start = rng.below(3)
    while start < last_time {
      end = min(start + rng.between(1, 3), last_time)
      raw = List.filled_by(rng.below(3), _ => Delay(rng.below(4))).sorted()
      estimated = List.filled_by(rng.below(2), _ => Delay(rng.below(4)))
      if rng.below(8) > 0 {
        entries.push(PlainEntry { source, start, end, raw, estimated })
      }

      start = end
    }
  }

  entries
}

fn shuffled_archive(entries: [PlainEntry], edit rng: random.Rng) -> Archive {
  var arrivals = entries + entries.filter(_ => rng.below(2) == 0), archive = Archive.new()
  rng.shuffle(edit arrivals)
  for entry in arrivals { archive.add_plain(entry) }
  archive
}

fn as_plain(entry: Entry) -> PlainEntry {
  PlainEntry {
    source: entry.source,
    start: entry.start,
    end: entry.end,
    raw: delays_in(entry.interval().raw),
    estimated: delays_in(entry.interval().estimated),
  }
}

test "a step's entries are merged, and the archive is left as it was" {
  archive = in_every_order([
    entry_of("a", 0, 10, [1]),
    entry_of("a", 10, 20, [2]),
    entry_of("a", 20, 30, []),
    entry_of("a", 30, 40, [3]),
    entry_of("a", 40, 50, [4]),
  ])

  expect described(archive.roll_up(30)) == "a 0-30 [1, 2], a 30-50 [3, 4]"
  expect archive.ask(0, 10).has_just([1], "")
}

test "an entry belongs to the step that it ends in, and isn't split" {
  entries = [
    entry_of("a", 0, 25, [1]),
    entry_of("a", 25, 35, [2]),
    entry_of("a", 35, 60, [3]),
    entry_of("a", 60, 61, [4]),
  ]

  archive = in_every_order(entries)
  expect described(archive.roll_up(30)) == "a 0-25 [1], a 25-60 [2, 3], a 60-61 [4]"
  expect log_of(archive.roll_up(1)) == log_of(entries)
  expect described(archive.roll_up(Int.max_value())) == "a 0-61 [1, 2, 3, 4]"
}

test "sources are rolled up in byte order, with their estimates apart" {
  archive = in_every_order([
    Entry("a", 0, 10, interval_of([50], 10)),
    Entry("a", 10, 20, interval_of([7], 10)),
    entry_of("B", 0, 10, []),
    entry_of("B", 10, 20, []),
  ])

  rolled = archive.roll_up(20)
  expect described(rolled) == "B 0-20 [], a 0-20 [7, 50]"
  expect rolled[0].interval().corrected().total == 0
  expect "{rolled[1].interval().raw}" == "count=2 p50=7 p99=50 p99.9=50 max=50"
  expect "{rolled[1].interval().corrected()}" == "count=6 p50=20 p99=50 p99.9=50 max=50"
}

test "the latest times can be rolled up, and so can an empty archive" {
  latest = Int.max_value()
  archive = in_every_order([
    entry_of("a", latest - 2, latest - 1, [1]),
    entry_of("a", latest - 1, latest, [2]),
  ])

  expect described(archive.roll_up(10)) == "a {latest - 2}-{latest} [1, 2]"
  expect Archive.new().roll_up(10).is_empty()
}

test "a step below 1 is a panic in the caller" {
  sim.allow_panics(1)
  step = each(0, -1)
  expect tasks.isolated(() => Archive.new().roll_up(step).size) fails tasks.StopReport { .. }
}

test "a merged entry of 2^127 samples is refused, whether they're raw or estimated" {
  half = Count(1) << 126
  estimated = each(Count(0), 1, half)
  entries = [
    with_totals("a", 0, 10, half, 0),
    with_totals("a", 10, 20, half - estimated, estimated),
  ]
  archive = in_every_order(entries)
  expect archive.roll_up(20) fails :too_many_samples
  expect log_of(archive.roll_up(10)) == log_of(entries)
}

test "the limit is on each entry that's returned, even one that's alone in its step" {
  most = i128.max_value()
  archive = in_every_order([
    with_totals("a", 0, 1, most - 1, 0),
    with_totals("a", 1, 2, 0, 1),
    with_totals("a", 3, 4, most, 0),
  ])

  expect archive.roll_up(4).map(entry => entry.interval().corrected().total) == [most, most]
  expect archive_of([with_totals("a", 0, 1, most, 1)]).roll_up(4) fails :too_many_samples
}

test "a gap within a step is still missing afterward" {
  archive = in_every_order([
    entry_of("a", 0, 10, [1]),
    entry_of("a", 10, 20, [2]),
    entry_of("a", 21, 30, [3]),
    entry_of("a", 30, 40, []),
  ])

  rolled = archive.roll_up(60)
  expect described(rolled) == "a 0-20 [1, 2], a 21-40 [3]"
  expect archive_of(rolled).ask(0, 60).has_just([1, 2, 3], "a 20-21, a 40-60")
}

test "entries that clash come back as they were, and those around them are merged" {
  archive = in_every_order([
    entry_of("a", 0, 5, [1]),
    entry_of("a", 5, 10, [2]),
    entry_of("a", 10, 20, [3]),
    entry_of("a", 10, 30, [4]),
    entry_of("a", 30, 40, [5]),
  ])

  rolled = archive.roll_up(60)
  expect described(rolled) == "a 0-10 [1, 2], a 10-20 [3], a 10-30 [4], a 30-40 [5]"
  expect archive_of(rolled).ask(0, 60) fails :clash("a", 10)
}

test "entries that clash with one that ends in a later step aren't merged" {
  archive = in_every_order([
    entry_of("a", 0, 99, [1]),
    entry_of("a", 10, 20, [2]),
    entry_of("a", 20, 30, [3]),
  ])

  expect described(archive.roll_up(60)) == "a 0-99 [1], a 10-20 [2], a 20-30 [3]"
}

test "entries with the same times come back in one order, however they arrived" {
  archive = in_every_order([entry_of("a", 0, 10, [1]), entry_of("a", 0, 10, [2])])
  expect described(archive.roll_up(60)) == "a 0-10 [1], a 0-10 [2]"
}

test "an entry that was replaced is left out" {
  archive = in_every_order([
    entry_of("a", 0, 10, [1]),
    entry_of("a", 0, 20, [1, 2]),
    entry_of("a", 20, 30, [3]),
  ])

  expect described(archive.roll_up(60)) == "a 0-30 [1, 2, 3]"
}

test "each source's first and last entries are only merged if its ends aren't kept" {
  archive = archive_of([
    entry_of("a", 0, 10, [1]),
    entry_of("a", 10, 20, [2]),
    entry_of("a", 20, 30, [3]),
    entry_of("a", 30, 40, [4]),
    entry_of("a", 30, 50, [4, 5]),
    entry_of("b", 0, 10, [6]),
    entry_of("b", 10, 20, [7]),
  ])

  expect described(archive.roll_up(60, keep_ends: true))
    == "a 0-10 [1], a 10-30 [2, 3], a 30-50 [4, 5], b 0-10 [6], b 10-20 [7]"
  expect described(archive.roll_up(60)) == "a 0-50 [1, 2, 3, 4, 5], b 0-20 [6, 7]"
}

test "every roll-up matches the plain archive's, in whatever order entries arrive" (seed: u32) {
  var rng = random.new(seed)
  entries = random_logs(edit rng)
  archive = shuffled_archive(entries, edit rng)
  reordered = shuffled_archive(entries, edit rng)
  for step in 1..=last_time {
    for keep_ends in [false, true] {
      rolled = archive.roll_up(step, keep_ends)
      expected = plain_archive.roll_up(entries, step, keep_ends)
      expect rolled.size == expected.size and expected.all(plain => rolled.map(as_plain).has(plain))
      expect rolled.map(entry => (entry.source, entry.start, entry.end)).is_sorted()
      expect log_of(reordered.roll_up(step, keep_ends)) == log_of(rolled)
    }
  }
}

// Whatever the rule for merging is, this is what makes it safe to delete the originals.
test "whole steps get the same answers afterward, and any span has the same gaps" (seed: u32) {
  var rng = random.new(seed)
  archive = shuffled_archive(random_logs(edit rng), edit rng)
  step = rng.between(1, 7)
  rolled = archive_of(archive.roll_up(step))
  sources: List<Source?> = [none, "a", "b"]
  for source in sources {
    for start in 0..last_time {
      for end in start + 1..last_time + step {
        (before, after) = (archive.outcome(start, end, source), rolled.outcome(start, end, source))
        if start % step == 0 and end % step == 0 { expect after == before }
        if before is :answered(answer) {
          expect after is :answered(coarse) and coarse.missing == answer.missing
        } else {
          expect after == before
        }
      }
    }
  }
}

// This is the limit that docs/limits.md gives. Entries that start at the cut may be on either side.
test "any entries that are parted by their starts can be rolled up apart, keeping their ends" (
  seed: u32,
) {
  var rng = random.new(seed), parts = List.filled(2, List<PlainEntry>())
  entries = random_logs(edit rng) + random_entries(edit rng).first_items(3)
  cut = rng.below(last_time)
  for entry in entries {
    parts[if entry.start == cut { rng.below(2) } else { Int(entry.start > cut) }].push(entry)
  }

  whole = shuffled_archive(entries, edit rng)
  archives = parts.map(part => shuffled_archive(part, edit rng))
  for step in 1..=7 {
    rolled = archives.map(archive => archive.roll_up(step, keep_ends: true))
    var mixtures = [archive_of(rolled[1]), archive_of(rolled[0]), archive_of(rolled.flatten())]
    for at, part in parts {
      for entry in part { mixtures[at].add_plain(entry) }
    }

    for start in 0..last_time by step {
      for end in start + step..last_time + step by step {
        expected = whole.outcome(start, end, none)
        for mixture in mixtures { expect mixture.outcome(start, end, none) == expected }
      }
    }
  }
}

test "rolling up again, to a multiple of the step, is the same as doing it once" (seed: u32) {
  var rng = random.new(seed)
  archive = shuffled_archive(random_logs(edit rng), edit rng)
  step = rng.between(1, 5)
  longer = step * rng.between(1, 3)
  expect log_of(archive_of(archive.roll_up(step)).roll_up(longer))
    == log_of(archive.roll_up(longer))
}

test "originals that are loaded beside their roll-up are never counted twice" (seed: u32) {
  var rng = random.new(seed)
  entries = random_logs(edit rng)
  archive = shuffled_archive(entries, edit rng)
  step = rng.between(1, 7)
  var both = archive_of(archive.roll_up(step))
  for entry in entries {
    if rng.below(2) == 0 { both.add_plain(entry) }
  }

  for start in 0..last_time by step {
    outcome = both.outcome(start, start + step, "b")
    expect outcome is :clash(_, _) or outcome == archive.outcome(start, start + step, "b")
  }
}

test "a question shorter than the step gets a whole merged entry, or nothing" {
  rolled =
    archive_of(archive_of([entry_of("a", 0, 10, [1]), entry_of("a", 10, 60, [2])]).roll_up(60))
  expect rolled.ask(0, 10).has_just([], "") and rolled.ask(0, 10).counts_later("a 0-10")
  expect rolled.ask(59, 60).has_just([1, 2], "")
}

test "a logger's retry that arrives after the roll-up clashes with the merged entry" {
  var rolled =
    archive_of(archive_of([entry_of("a", 0, 10, [1]), entry_of("a", 10, 20, [2])]).roll_up(60))
  rolled.add(entry_of("a", 10, 30, [2, 3]))
  expect rolled.ask(0, 60) fails :clash("a", 0)
}
