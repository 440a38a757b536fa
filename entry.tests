import sim
import tasks
import ./buckets { Delay }
import ./samples { have_same_buckets, interval_of }
import ./stalls { Spacing }
import ./window { Window }

fn read_back(entry: Entry) -> Entry {
  bytes = entry.bytes()
  (back, size) = first_entry(bytes) else panic("it's whole")
  expect size == bytes.size
  back
}

fn one_stall() -> Interval {
  interval_of(List.filled_by(200, n => Delay(n + 1)) + [50_000], 1000)
}

// Gives some contents the marks and the checksum that they need.
fn sealed(contents: [u8]) -> List<u8> {
  checked = concat([opening, contents])
  concat([checked, checksum_of(checked), [closing]])
}

// Logs that were written before have these bytes, so a change to them needs a new version.
test "the format, worked by hand" {
  expect Entry("gw", 5, 70, interval_of([2, 2, 4], spacing: 2)).bytes() == concat([
    [0xf8, 0x81, 2, 'g', 'w', 5, 65, 6],
    [0, 2, 2, 0, 1, 1, 0, 65, 113, 59],
    [0, 2, 1, 0, 65, 113, 61],
    [12, 40, 13, 108, 39, 0xf9],
  ])
}

test "an entry reads back with its source, times and counts, and gives the same bytes again" {
  entry = Entry("gw-1", 0, 10, one_stall())
  back = read_back(entry)
  expect back.source == "gw-1" and back.start == 0 and back.end == 10

  interval = back.interval()
  expect "{interval.raw}" == "count=201 p50=101 p99=199 p99.9=50175 max=50175"
  expect "{interval.corrected()}" == "count=250 p50=125 p99=48127 p99.9=50175 max=50175"
  expect back.bytes() == entry.bytes() and Entry("gw-1", 0, 10, interval).bytes() == entry.bytes()
}

test "the bytes don't depend on what a histogram once held" {
  var window = Window.new(1)
  window.push(interval_of([1 << 40, 2 << 40], spacing: each(Spacing(1), 1 << 41)))
  window.push(interval_of([1 << 40]))
  window.push(one_stall())
  expect Entry("gw-1", 0, 10, window.sum).bytes() == Entry("gw-1", 0, 10, one_stall()).bytes()
}

test "the shortest and longest delays read back exactly, with all their estimates" {
  interval = interval_of([0, Int.max_value()], spacing: 1)
  back = read_back(Entry("a", 0, 10, interval)).interval()
  expect have_same_buckets(back, interval) and back.estimated.total == Int.max_value() - 1
}

test "the longest source and the latest times read back exactly" (
  delays: List<Delay>,
  spacing: Spacing?,
) {
  (source, latest) = ("azAZ09.-_".repeat(7) + "x", Int.max_value())
  interval = interval_of(delays, spacing)
  back = read_back(Entry(source, latest - 1, latest, interval))
  expect back.source == source and back.start == latest - 1 and back.end == latest
  expect have_same_buckets(back.interval(), interval)
}

fn panics(source: Text, start: Int, end: Int) -> Bool {
  sim.allow_panics(1)
  _ = tasks.isolated(() => Entry(source, start, end, Interval {}).start) catch _ { return true }
  false
}

test "a source that's empty, too long or has other characters is a panic in the caller" {
  expect panics(each("", "a b", "a/b", "é", "a".repeat(65)), 0, 1)
}

test "times that are negative or out of order are a panic in the caller" {
  (start, end) = each((-1, 1), (1, 1), (2, 1))
  expect panics("a", start, end)
}

test "contents that break a rule are refused, even with the right checksum" {
  empty = concat([[0, 65, 114, 0], [0, 65, 114, 0]])
  expect first_entry(sealed(concat([[1, 'a', 0, 1], empty]))) is not none

  too_late = concat([[1, 'a', 0, 72], [u8(64); 9], [0]])
  for head in [concat([[0, 0, 1]]), concat([[1, ' ', 0, 1]]), concat([[1, 'a', 1, 1]]), too_late] {
    expect first_entry(sealed(head + empty)) is none
  }

  expect first_entry(sealed(concat([[1, 'a', 0, 1], empty, [0]]))) is none
}

test "an entry of another version isn't read as this one" {
  bytes = Entry("a", 0, 1, Interval {}).bytes()
  checked = concat([[0xf8, 0x82], bytes[2..bytes.size - checksum_size - 1]])
  expect first_entry(concat([checked, checksum_of(checked), [closing]])) is none
}
