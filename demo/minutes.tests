import latency { Answer, Delay, Entry, Recorder, Refusal, Time }
import sim
import system { FakeDisk, FakeStdout }

with Console = FakeStdout.new()
with Fs, Disk, FileInfo, FileControl = FakeDisk.new()

// Each of two sources logs one delay every 20 seconds, for two minutes.
fn write_day() {
  io.make_folders("day")
  with latency.Recording = latency.Memory {} {
    recorder = Recorder.new()
    writer = recorder.join()
    var collector = recorder.collector()
    for source in ["a", "b"] {
      var log = List<u8>()
      for start in 0..120_000 by 20_000 {
        writer.record(7)
        log.extend(Entry(source, start, start + 20_000, collector.collect()).bytes())
      }

      io.save("day/{source}.log", log)
    }
  }
}

fn has_whole_day(log: [u8]) -> Bool {
  latency.read_log(log).entries.map(entry => entry.interval().raw.total) == [3, 3, 3, 3]
}

test "a day's logs are replaced by one that has an entry for each source's minute" {
  write_day()
  roll_up_day("day", "rolled.log")
  expect has_whole_day(io.read("rolled.log")) and io.list_names("day").is_empty()
}

test "a log with bytes that were skipped is kept, and a second run changes nothing" {
  write_day()
  io.save("day/b.log", io.read("day/b.log") + [0xf8])
  roll_up_day("day", "rolled.log")
  expect Console.out.utf8_lossy() == "b.log: kept, since some of it was skipped\n"

  expect roll_up_day("day", "rolled.log") fails io.Error { reason: :exists, .. }
  expect has_whole_day(io.read("rolled.log")) and io.list_names("day") == ["b.log"]
}

test "the roll-up or all the originals remain, whatever fails and however often it's run" {
  write_day()
  simulate(
    () => sim.with_crashes(
      () => for _ in 0..2 {
        roll_up_day("day", "rolled.log") catch _ {}
      }
    )
  )
  Disk.restart(Sim.below(9))

  if io.exists("rolled.log") {
    expect has_whole_day(io.read("rolled.log"))
  } else {
    expect io.list_names("day") == ["a.log", "b.log"]
  }
}

// Returns the bytes of an entry of source a, whose times are given in seconds.
fn entry_of(start: Time, end: Time, delays: [Delay]) -> List<u8> {
  with latency.Recording = latency.Memory {} {
    recorder = Recorder.new()
    recorder.join().record_all(delays)
    var collector = recorder.collector()
    Entry("a", start * 1000, end * 1000, collector.collect()).bytes()
  }
}

fn archive_of(logs: [List<u8>]) -> Archive {
  var archive = Archive.new()
  for log in logs {
    for entry in latency.read_log(log).entries { archive.add(entry) }
  }

  archive
}

fn save_days(logs: [List<u8>]) {
  for day, log in logs {
    io.make_folders("day{day}")
    io.save("day{day}/a.log", log)
  }
}

fn rolled_up(day: Int) -> List<u8> {
  roll_up_day("day{day}", "rolled{day}.log")
  io.read("rolled{day}.log")
}

// Each log is one day's. The test runs for every choice of days to roll up, in every order.
fn after_rolling_up(logs: [List<u8>]) -> Archive {
  save_days(logs)
  var kept = copy logs, left = List.filled_by(logs.size, day => day)
  for _ in 0..each(0..=logs.size) {
    day = left.remove(each(0..left.size))
    kept[day] = rolled_up(day)
  }

  archive_of(kept)
}

fn is_whole(answer: Answer, raw: Str) -> Bool {
  "{answer.interval.raw}" == raw and answer.missing.is_empty() and answer.counted_later.is_empty()
}

test "days that change within a minute add up as before" {
  archive = after_rolling_up([
    entry_of(0, 65, [1]),
    entry_of(65, 75, [2]) + entry_of(75, 125, [3]),
    entry_of(125, 180, [4]),
  ])

  expect is_whole(archive.ask(0, 180_000), "count=4 p50=2 p99=4 p99.9=4 max=4")
}

test "a retry in the next day's log still replaces the entry that wasn't confirmed" {
  archive = after_rolling_up([
    entry_of(0, 50, [1]),
    entry_of(0, 70, [1, 2]) + entry_of(70, 90, [3]) + entry_of(90, 110, [4]),
    entry_of(90, 130, [4, 5]) + entry_of(130, 180, [6]),
  ])

  expect is_whole(archive.ask(0, 180_000), "count=6 p50=3 p99=6 p99.9=6 max=6")
}

test "a clash between two days is still refused" {
  archive = after_rolling_up([entry_of(0, 50, [5]), entry_of(0, 70, [7]) + entry_of(70, 120, [5])])
  expect archive.ask(0, 120_000) fails :clash("a", 0)
}
