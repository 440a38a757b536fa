import latency { Entry, Recorder }
import sim
import system { FakeDisk, FakeStdout }

with Console = FakeStdout.new()
with Fs, Disk, FileInfo, FileControl = FakeDisk.new()

// Each of two sources logs one delay every 20 seconds, for two minutes.
fn write_day() {
  io.make_folders("day")
  with latency.Recording = latency.Memory {} {
    recorder = Recorder.new()
    writer = recorder.join()
    var collector = recorder.collector()
    for source in ["a", "b"] {
      var log = List<u8>()
      for start in 0..120_000 by 20_000 {
        writer.record(7)
        log.extend(Entry(source, start, start + 20_000, collector.collect()).bytes())
      }

      io.save("day/{source}.log", log)
    }
  }
}

fn has_whole_day(log: [u8]) -> Bool {
  latency.read_log(log).entries.map(entry => entry.interval().raw.total) == [3, 3, 3, 3]
}

test "a day's logs are replaced by one that has an entry for each source's minute" {
  write_day()
  roll_up_day("day", "rolled.log")
  expect has_whole_day(io.read("rolled.log")) and io.list_names("day").is_empty()
}

test "a log with bytes that were skipped is kept, and a second run changes nothing" {
  write_day()
  io.save("day/b.log", io.read("day/b.log") + [0xf8])
  roll_up_day("day", "rolled.log")
  expect Console.out.utf8_lossy() == "b.log: kept, since some of it was skipped\n"

  expect roll_up_day("day", "rolled.log") fails io.Error { reason: :exists, .. }
  expect has_whole_day(io.read("rolled.log")) and io.list_names("day") == ["b.log"]
}

test "the roll-up or all the originals remain, whatever fails and however often it's run" {
  write_day()
  simulate(
    () => sim.with_crashes(
      () => for _ in 0..2 {
        roll_up_day("day", "rolled.log") catch _ {}
      }
    )
  )
  Disk.restart(Sim.below(9))

  if io.exists("rolled.log") {
    expect has_whole_day(io.read("rolled.log"))
  } else {
    expect io.list_names("day") == ["a.log", "b.log"]
  }
}
