import clock { FakeClock }
import sim
import system { FakeDisk, FakeLog, FakeStdout }

with Console = FakeStdout.new(), Log = FakeLog.new()
with Fs, Disk, FileInfo, FileControl = FakeDisk.new()

test "the report has both gateways' delays, and says when each wasn't running" {
  expect main() == 0
  lines = Console.out.utf8_lossy().lines().map(line => Text(line))
  expect lines[0] == "count=6000 p50=100 p99=50175 p99.9=50175 max=50175"
  expect lines.any(line => line.starts_with("gw-1: missing"))
  expect lines.any(line => line.starts_with("gw-2: missing"))
}

test "each delay is reported once, whichever of the logger's writes fail" {
  io.make_folders(folder)
  with latency.Recording = latency.Memory {} {
    recorder = Recorder.new()
    writer = recorder.join()
    first = Clock.now().ms()
    var start = first
    simulate(
      () => for delay in 1..=3 {
        writer.record(delay)
        _ = tasks.sleep(100ms)
        start = log_interval(recorder, "a", start) catch _ { start }
      }
    )

    _ = tasks.sleep(100ms)
    report(first, log_interval(recorder, "a", start))
  }

  output = Console.out.utf8_lossy()
  expect output.contains("count=3 p50=2 p99=3 p99.9=3 max=3") and not output.contains("missing")
}

test "a span whose delays are in an entry that ends later doesn't look quiet" {
  io.make_folders(folder)
  with latency.Recording = latency.Memory {} {
    recorder = Recorder.new()
    recorder.join().record(1)
    var collector = recorder.collector()
    append("{folder}/a.log", Entry("a", 0, 3_600_000, collector.collect()).bytes())
  }

  report(0, 1_800_000)
  expect Console.out.utf8_lossy() == "count=0\na: counted later 0 to 1800000\n"
}

test "the report lists what was skipped, what's missing and what's counted later"
    with latency.Recording = latency.Memory {} {
  io.make_folders(folder)
  recorder = Recorder.new()
  var collector = recorder.collector()
  recorder.join().record(1)
  append("{folder}/a.log", Entry("a", 0, 10, collector.collect()).bytes() + [0, 0, 0])
  recorder.join().record(2)
  append("{folder}/a.log", Entry("a", 15, 40, collector.collect()).bytes())

  report(0, 20)
  expect Console.out.utf8_lossy().lines() == [
    "a.log: skipped 3 at 23",
    "count=1 p50=1 p99=1 p99.9=1 max=1",
    "a: missing 10 to 15",
    "a: counted later 15 to 20",
  ]
}

test "after one fast reading of the clock, the time until then is counted later"
    with Clock = FakeClock { ms: 0, frozen: true }, latency.Recording = latency.Memory {} {
  io.make_folders(folder)
  recorder = Recorder.new()
  writer = recorder.join()
  var start = 0
  for reading in [3_610_000, 20_000, 30_000] {
    writer.record(1)
    Clock.ms = reading
    start = log_interval(recorder, "a", start)
  }

  report(0, 30_000)
  report(3_610_000, 3_610_002)
  expect Console.out.utf8_lossy()
    == "count=0\na: counted later 0 to 30000\ncount=2 p50=1 p99=1 p99.9=1 max=1\n"
}
