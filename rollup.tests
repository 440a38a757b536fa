import sim
import tasks
import ./row { Count }
import ./samples { interval_of }
import ./logs

// Delays below 256 have a bucket each, so this lists just those that were recorded.
fn described(entries: [Entry]) -> Text {
  entries
    .map(entry => "{entry.source} {entry.start}-{entry.end} {delays_in(entry.interval().raw)}")
    .join(", ")
}

fn bytes_of(entries: [Entry]) -> List<u8> { entries.flat_map(entry => entry.bytes()) }

fn loaded(entries: [Entry]) -> Archive {
  var archive = Archive.new()
  for entry in logs.read(bytes_of(entries)).entries { archive.add(entry) }
  archive
}

test "a step's entries are merged, and the archive is left as it was" {
  archive = archive_of([
    entry_of("a", 0, 10, [1]),
    entry_of("a", 10, 20, [2]),
    entry_of("a", 20, 30, []),
    entry_of("a", 30, 40, [3]),
    entry_of("a", 40, 50, [4]),
  ])

  expect described(archive.roll_up(30)) == "a 0-30 [1, 2], a 30-50 [3, 4]"
  expect archive.ask(0, 10).has_just([1], "")
}

test "an entry belongs to the step that it ends in, and isn't split" {
  entries = [
    entry_of("a", 0, 25, [1]),
    entry_of("a", 25, 35, [2]),
    entry_of("a", 35, 60, [3]),
    entry_of("a", 60, 61, [4]),
  ]

  archive = archive_of(entries)
  expect described(archive.roll_up(30)) == "a 0-25 [1], a 25-60 [2, 3], a 60-61 [4]"
  expect bytes_of(archive.roll_up(1)) == bytes_of(entries)
  expect described(archive.roll_up(Int.max_value())) == "a 0-61 [1, 2, 3, 4]"
}

test "sources are rolled up in byte order, with their estimates apart" {
  archive = archive_of([
    Entry("a", 0, 10, interval_of([50], 10)),
    Entry("a", 10, 20, interval_of([7], 10)),
    entry_of("B", 0, 10, []),
    entry_of("B", 10, 20, []),
  ])

  rolled = archive.roll_up(20)
  expect described(rolled) == "B 0-20 [], a 0-20 [7, 50]"
  expect rolled[0].interval().corrected().total == 0
  expect "{rolled[1].interval().raw}" == "count=2 p50=7 p99=50 p99.9=50 max=50"
  expect "{rolled[1].interval().corrected()}" == "count=6 p50=20 p99=50 p99.9=50 max=50"
}

test "the latest times can be rolled up, and so can an empty archive" {
  latest = Int.max_value()
  archive =
    archive_of([entry_of("a", latest - 2, latest - 1, [1]), entry_of("a", latest - 1, latest, [2])])

  expect described(archive.roll_up(10)) == "a {latest - 2}-{latest} [1, 2]"
  expect Archive.new().roll_up(10).is_empty()
}

test "a step below 1 is a panic in the caller" {
  sim.allow_panics(1)
  step = each(0, -1)
  expect tasks.isolated(() => Archive.new().roll_up(step).size) fails tasks.StopReport { .. }
}

test "a merged entry of 2^127 samples is refused, whether they're raw or estimated" {
  half = Count(1) << 126
  estimated = each(Count(0), 1, half)
  entries = [
    with_totals("a", 0, 10, half, 0),
    with_totals("a", 10, 20, half - estimated, estimated),
  ]
  archive = archive_of(entries)
  expect archive.roll_up(20) fails :too_many_samples
  expect bytes_of(archive.roll_up(10)) == bytes_of(entries)
}

test "the limit is on each entry that's returned, even one that's alone in its step" {
  most = i128.max_value()
  archive = archive_of([
    with_totals("a", 0, 1, most - 1, 0),
    with_totals("a", 1, 2, 0, 1),
    with_totals("a", 3, 4, most, 0),
  ])

  expect archive.roll_up(4).map(entry => entry.interval().corrected().total) == [most, most]
  expect loaded([with_totals("a", 0, 1, most, 1)]).roll_up(4) fails :too_many_samples
}

test "a gap within a step is still missing afterward" {
  archive = archive_of([
    entry_of("a", 0, 10, [1]),
    entry_of("a", 10, 20, [2]),
    entry_of("a", 21, 30, [3]),
    entry_of("a", 30, 40, []),
  ])

  rolled = archive.roll_up(60)
  expect described(rolled) == "a 0-20 [1, 2], a 21-40 [3]"
  expect loaded(rolled).ask(0, 60).has_just([1, 2, 3], "a 20-21, a 40-60")
}

test "entries that clash come back as they were, and those around them are merged" {
  archive = archive_of([
    entry_of("a", 0, 5, [1]),
    entry_of("a", 5, 10, [2]),
    entry_of("a", 10, 20, [3]),
    entry_of("a", 10, 30, [4]),
    entry_of("a", 30, 40, [5]),
  ])

  rolled = archive.roll_up(60)
  expect described(rolled) == "a 0-10 [1, 2], a 10-20 [3], a 10-30 [4], a 30-40 [5]"
  expect loaded(rolled).ask(0, 60) fails :clash("a", 10)
}

test "entries that clash with one that ends in a later step aren't merged" {
  archive =
    archive_of([entry_of("a", 0, 99, [1]), entry_of("a", 10, 20, [2]), entry_of("a", 20, 30, [3])])

  expect described(archive.roll_up(60)) == "a 0-99 [1], a 10-20 [2], a 20-30 [3]"
}

test "entries with the same times come back in one order, however they arrived" {
  archive = archive_of([entry_of("a", 0, 10, [1]), entry_of("a", 0, 10, [2])])
  expect described(archive.roll_up(60)) == "a 0-10 [1], a 0-10 [2]"
}

test "an entry that was replaced is left out" {
  archive = archive_of([
    entry_of("a", 0, 10, [1]),
    entry_of("a", 0, 20, [1, 2]),
    entry_of("a", 20, 30, [3]),
  ])

  expect described(archive.roll_up(60)) == "a 0-30 [1, 2, 3]"
}
