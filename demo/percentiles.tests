import latency { Bucket }
import system { FakeStdout }

test "the example prints what README.md shows" with Console = FakeStdout.new() {
  main()
  expect Console.out.utf8_lossy().lines() == [
    "count=804 p50=101 p99=199 p99.9=50175 max=50175",
    "count=1000 p50=125 p99=48127 p99.9=50175 max=50175",
    "p99.9 is from 49920 to 50175",
    "p99.5 is from 200 to 200",
  ]
}

test "a percentile can be read from text at run time" with latency.Recording = latency.Memory {} {
  recorder = Recorder.new()
  writer = recorder.join()
  for delay in 1..=200 { writer.record(delay) }

  var collector = recorder.collector()
  percent = read_percent("99.5") else panic("it's from 0 to 100")
  expect collector.collect().raw.percentile(percent) == Bucket { low: 199, high: 199 }
  expect read_percent(each("100.1", "-1", "many", "99.1234567")) is none
}
