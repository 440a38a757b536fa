import latency { Answer, CountedLater, Delay, Entry, Recorder, Refusal, Time }
import random
import sim
import system { FakeDisk, FakeEnv, FakeLog, FakeStdout }
import tasks

with Console = FakeStdout.new()
with Fs, Disk, FileInfo, FileControl = FakeDisk.new()

// Each of two sources logs one delay every 20 seconds, for two minutes.
fn write_day() {
  io.make_folders("day")
  with latency.Recording = latency.Memory {} {
    recorder = Recorder.new()
    writer = recorder.join()
    var collector = recorder.collector()
    for source in ["a", "b"] {
      var log = List<u8>()
      for start in 0..120_000 by 20_000 {
        writer.record(7)
        log.extend(Entry(source, start, start + 20_000, collector.collect()).bytes())
      }

      io.save("day/{source}.log", log)
    }
  }
}

fn has_whole_day(log: [u8]) -> Bool {
  latency.read_log(log).entries.map(entry => entry.interval().raw.total) == [1, 2, 2, 1, 1, 2, 2, 1]
}

// Returns the bytes of an entry of source a, whose times are given in seconds.
fn entry_bytes(start: Time, end: Time, delays: [Delay]) -> List<u8> {
  with latency.Recording = latency.Memory {} {
    recorder = Recorder.new()
    recorder.join().record_all(delays)
    var collector = recorder.collector()
    Entry("a", start * 1000, end * 1000, collector.collect()).bytes()
  }
}

fn load_logs(logs: [List<u8>]) -> Archive {
  var archive = Archive.new()
  for log in logs {
    for entry in latency.read_log(log).entries { archive.add(entry) }
  }

  archive
}

fn save_days(logs: [List<u8>]) {
  for day, log in logs {
    io.make_folders("day{day}")
    io.save("day{day}/a.log", log)
  }
}

fn rolled_up(day: Int) -> List<u8> {
  roll_up_day("day{day}", "rolled{day}.log")
  io.read("rolled{day}.log")
}

// Each log is one day's. The test runs for every choice of days to roll up, in every order.
fn after_rolling_up(logs: [List<u8>]) -> Archive {
  save_days(logs)
  var kept = copy logs, left = List.filled_by(logs.size, day => day)
  for _ in 0..each(0..=logs.size) {
    day = left.remove(each(0..left.size))
    kept[day] = rolled_up(day)
  }

  load_logs(kept)
}

// Returns an archive for each choice of the days that are rolled up.
fn mixtures_of(logs: [List<u8>], rolled: [List<u8>]) -> List<Archive> {
  List.filled_by(
    1 << logs.size,
    choice => load_logs(List.filled_by(logs.size, day => if ((choice >> day) & 1) == 1 {
      rolled[day]
    } else {
      logs[day]
    })),
  )
}

fn is_whole(answer: Answer, raw: Str) -> Bool {
  "{answer.interval.raw}" == raw and answer.missing.is_empty() and answer.counted_later.is_empty()
}

// This is how history.stet's logger appends.
fn append(path: Path, bytes: [u8]) {
  var log = io.open_appender(path)
  log.add(bytes)
  log.sync()
}

test "without both arguments, it prints its usage and makes no file"
    with Env = FakeEnv.new(), Log = FakeLog.new() {
  if each(false, true) { Env.arguments = ["day"] }
  io.make_folders("day")
  expect main() == 2
  expect Log.lines == ["usage: minutes FOLDER NEW_LOG"]
  expect Fs.files.is_empty() and Console.out.is_empty()
}

test "an empty folder is rolled up to an empty log"
    with Env = FakeEnv { arguments: ["day", "rolled.log"] }, Log = FakeLog.new() {
  io.make_folders("day")
  expect main() == 0
  expect io.read("rolled.log").is_empty()
  expect Log.lines.is_empty() and Console.out.is_empty()
}

test "a day's logs are replaced by one that has each source's minutes, and its two ends" {
  write_day()
  roll_up_day("day", "rolled.log")
  expect has_whole_day(io.read("rolled.log")) and io.list_names("day").is_empty()
}

test "a log with bytes that were skipped is kept, and a second run changes nothing" {
  write_day()
  io.save("day/b.log", io.read("day/b.log") + [0xf8])
  roll_up_day("day", "rolled.log")
  expect Console.out.utf8_lossy() == "b.log: kept, since some of it was skipped\n"

  expect roll_up_day("day", "rolled.log") fails io.Error { reason: :exists, .. }
  expect has_whole_day(io.read("rolled.log")) and io.list_names("day") == ["b.log"]
}

test "the roll-up or all the originals remain, whatever fails and however often it's run" {
  write_day()
  simulate(
    () => sim.with_crashes(
      () => for _ in 0..2 {
        roll_up_day("day", "rolled.log") catch _ {}
      }
    )
  )
  Disk.restart(Sim.below(9))

  if io.exists("rolled.log") {
    expect has_whole_day(io.read("rolled.log"))
  } else {
    expect io.list_names("day") == ["a.log", "b.log"]
  }
}

test "days that change within a minute add up as before" {
  archive = after_rolling_up([
    entry_bytes(0, 65, [1]),
    entry_bytes(65, 75, [2]) + entry_bytes(75, 125, [3]),
    entry_bytes(125, 180, [4]),
  ])

  expect is_whole(archive.ask(0, 180_000), "count=4 p50=2 p99=4 p99.9=4 max=4")
}

test "a retry in the next day's log still replaces the entry that wasn't confirmed" {
  archive = after_rolling_up([
    entry_bytes(0, 50, [1]),
    entry_bytes(0, 70, [1, 2]) + entry_bytes(70, 90, [3]) + entry_bytes(90, 110, [4]),
    entry_bytes(90, 130, [4, 5]) + entry_bytes(130, 180, [6]),
  ])

  expect is_whole(archive.ask(0, 180_000), "count=6 p50=3 p99=6 p99.9=6 max=6")
}

test "a clash between two days is still refused" {
  archive =
    after_rolling_up([entry_bytes(0, 50, [5]), entry_bytes(0, 70, [7]) + entry_bytes(70, 120, [5])])
  expect archive.ask(0, 120_000) fails :clash("a", 0)
}

test "a full day keeps few entries beyond its minutes" with latency.Recording = latency.Memory {} {
  recorder = Recorder.new()
  recorder.join().record(1)
  var collector = recorder.collector(), logs = List.filled(3, List<u8>())
  interval = collector.collect()
  for at in 0..3 * 8640 {
    start = 5000 + at * 10_000
    logs[at / 8640].extend(Entry("a", start, start + 10_000, interval).bytes())
  }

  save_days(logs)
  rolled = List.filled_by(3, rolled_up)
  for log in rolled { expect latency.read_log(log).entries.size <= 1450 }
  for archive in mixtures_of(logs, rolled) {
    answer = archive.ask(86_400_000, 172_800_000)
    expect "{answer.interval.raw}" == "count=8640 p50=1 p99=1 p99.9=1 max=1"
    expect answer.missing.is_empty()
    expect answer.counted_later
      == [CountedLater { source: "a", start: 172_795_000, end: 172_800_000 }]
  }
}

// How a call of history.stet's logger ends.
type Ending = returned | not_written | torn | not_confirmed | start_not_stored | process_ended

const endings: List<Ending> = List.filled(8, Ending.returned) + Ending.all[..]
const day_count = 3

// Returns each day's log, and the latest time in any. There are so few different delays that
// entries often replace each other by chance, and a day may have no entries at all.
fn run_logger(edit rng: random.Rng) -> (List<List<u8>>, Time) {
  recorder = Recorder.new()
  writer = recorder.join()
  var collector = recorder.collector(), logs = List.filled(day_count, List<u8>())
  var now = 0, start = 0, latest = 0
  for edit log in logs {
    for _ in 0..rng.below(14) {
      for _ in 0..rng.below(3) { writer.record(rng.below(2)) }
      now += [0, 10_000, 10_000, 10_000, 25_000, 70_000][rng.below(6)]
      clock_error = if rng.below(20) == 0 { rng.between(-10, 10) * 10_000 } else { 0 }

      held = collector.hold()
      end = max(now + clock_error, start + 1)
      latest = max(latest, end)
      bytes = Entry("a", start, end, held.interval()).bytes()
      ending = endings[rng.below(endings.size)]
      if ending is :torn { log.extend(bytes[..rng.below(bytes.size)]) }
      if ending is not :torn | :not_written { log.extend(bytes) }
      if ending is :returned | :start_not_stored | :process_ended { held.confirm() }
      if ending is :returned { start = end }
      if ending is :process_ended {
        // docs/limits.md rules out a restart while the clock is behind the last start.
        now = max(now, start) + rng.below(3) * 10_000
        start = now
      }
    }
  }

  (logs, latest)
}

fn outcome(archive: Archive, start: Time, end: Time) -> Text {
  answer = archive.ask(start, end) catch refusal { return "{refusal}" }
  "{answer.interval.raw.buckets()} {answer.missing} {answer.counted_later}"
}

// Whatever a roll-up merges, this is what makes it safe to delete a day's originals.
test "whichever of a logger's days are rolled up, whole minutes get the originals' answers" (
  seed: u32,
) with latency.Recording = latency.Memory {} {
  var rng = random.new(seed)
  (logs, latest) = run_logger(edit rng)
  save_days(logs)
  rolled = List.filled_by(day_count, rolled_up)
  originals = load_logs(logs)
  mixtures = mixtures_of(logs, rolled)
  for start in 0..=latest by 60_000 {
    for end in start + 60_000..=latest + 60_000 by 60_000 {
      expected = outcome(originals, start, end)
      for mixture in mixtures { expect outcome(mixture, start, end) == expected }
    }
  }
}

test "a log that grows after it was read is kept, and named" {
  (early, late) = (entry_bytes(0, 10, [1]), entry_bytes(10, 20, [2]))
  save_days([early])

  _ = tasks.all(
    () => roll_up_day("day0", "rolled.log"),
    () => {
      while Disk.draft_in_turn.calls.is_empty() { _ = tasks.yield_now() }  // That begins the save.
      expect not Fs.files.has("rolled.log")
      append("day0/a.log", late)
    },
  )

  expect io.read("rolled.log") == early
  expect io.read("day0/a.log") == early + late
  expect Console.out.utf8_lossy()
    == "a.log: kept, since it has changed. Its size was {early.size}\n"
}

test "a damaged log is named before the save, and again afterward if it has grown" {
  damaged = entry_bytes(0, 10, [1]) + [0xf8]
  warning = "a.log: kept, since some of it was skipped\n"
  save_days([damaged])

  _ = tasks.all(
    () => roll_up_day("day0", "rolled.log"),
    () => {
      while Disk.draft_in_turn.calls.is_empty() { _ = tasks.yield_now() }  // That begins the save.
      expect Console.out.utf8_lossy() == warning
      append("day0/a.log", [0xf8])
    },
  )

  expect io.list_names("day0") == ["a.log"]
  expect Console.out.utf8_lossy()
    == warning + "a.log: kept, since it has changed. Its size was {damaged.size}\n"
}

test "an entry that a logger appends at any point of a roll-up is in some file afterward" (
  turns: u8,
) {
  save_days([entry_bytes(0, 10, [1])])
  late = [entry_bytes(10, 20, [2]), entry_bytes(20, 30, [3])]
  (_, appended) = simulate(
    () => tasks.all(
      () => roll_up_day("day0", "rolled.log") catch _ {},
      () => {
        var appended = List<List<u8>>()
        for bytes in late {
          for _ in 0..turns % 16 { _ = tasks.yield_now() }
          append("day0/a.log", bytes) catch _ { continue }
          appended.push(bytes)
        }

        appended
      },
    )
  )

  // A day this short has nothing to merge, so an entry keeps its bytes.
  for bytes in appended {
    expect Fs.files.any((_, contents) => contents.contains(bytes))
  }
}

// Has a logger try to append just as a log is deleted, which is after the last look at it.
type LastInstant {}

LastInstant is Fs {
  forward begin, read, write, list, list_with_stat, stat_path, prefetch, mkdir, mkdir_above, rename

  fn remove(self, at: system.At) -> Fs.remove {
    expect io.open_appender("day0/a.log", wait: 1s) fails io.Error { reason: :busy, .. }
    Fs.remove(at)
  }
}

test "a logger has to wait while its log is deleted" {
  save_days([entry_bytes(0, 10, [1])])
  with Fs = LastInstant {} { roll_up_day("day0", "rolled.log") }
  expect io.list_names("day0").is_empty()
}

test "the bytes that a kept log gained can be loaded beside its roll-up" {
  early = List.filled_by(5, at => entry_bytes(at * 10, at * 10 + 10, [1])).flatten()
  grown = early + entry_bytes(40, 60, [1, 2])
  save_days([early])
  archive = load_logs([rolled_up(0), copy grown[early.size..]])
  expect is_whole(archive.ask(0, 60_000), "count=6 p50=1 p99=2 p99.9=2 max=2")
}
